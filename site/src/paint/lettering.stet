// The text on a canvas is written through a port, so that a test can read it.
import browser
import ./brush { Pen }

pub port Lettering {
  write(pen: Pen, text: Str, x: F64, y: F64)
}

pub data CanvasLettering {}

pub CanvasLettering is Lettering {
  fn write(self, pen: Pen, text: Str, x: F64, y: F64) { pen.fill_text(text, x, y) }
}
