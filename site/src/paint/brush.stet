// The strokes that all the pictures are made of.
import browser
import math { tau }
import ./camera { Camera }
import ./color { Color }
import ./lettering { Lettering }

pub type Pen = CanvasRenderingContext2D

pub const serif = "'Iowan Old Style', 'Palatino Linotype', Palatino, Georgia, serif"

// Runs `paint` with the pen in the meadow's millimeters, where y is the height above the ground.
pub fn in_meadow(pen: Pen, camera: Camera, paint: fn()) {
  pen.save()
  pen.translate(camera.x_of(0.0), camera.ground)
  pen.scale(camera.scale, -camera.scale)
  paint()
  pen.restore()
}

pub fn dot(pen: Pen, x: F64, y: F64, radius: F64) { oval(pen, x, y, radius, radius) }

pub fn oval(pen: Pen, x: F64, y: F64, across: F64, up: F64, turn: F64 = 0.0) {
  pen.begin_path()
  pen.ellipse(x, y, across, up, turn, 0, tau)
  pen.fill()
}

pub fn glow(pen: Pen, x: F64, y: F64, radius: F64, color: Color, opacity: F64) {
  light = pen.create_radial_gradient(x, y, 0, x, y, radius)
  light.add_color_stop(0, color.css(opacity))
  light.add_color_stop(0.4, color.css(opacity * 0.35))
  light.add_color_stop(1, color.css(0.0))
  pen.fill_style = light
  dot(pen, x, y, radius)
}

// A gradient from one height to another, through evenly spaced colors.
pub fn wash(pen: Pen, from_y: F64, to_y: F64, colors: [Str]) -> CanvasGradient {
  gradient = pen.create_linear_gradient(0, from_y, 0, to_y)
  for i, color in colors {
    gradient.add_color_stop(F64(i) / F64(colors.size - 1), color)
  }

  gradient
}

// A few words on a lozenge, centered on a point. The pen is in pixels.
pub fn label(pen: Pen, text: Str, x: F64, y: F64, ink: Str, paper: Str) {
  pen.font = "600 13px system-ui, sans-serif"
  pen.text_align = :center
  width = max(pen.measure_text(text).width + 14.0, 22.0)
  pen.fill_style = paper
  pen.begin_path()
  pen.round_rect(x - width / 2.0, y - 11.0, width, 22, 11)
  pen.fill()
  pen.fill_style = ink
  Lettering.write(pen, text, x, y + 4.5)
}
