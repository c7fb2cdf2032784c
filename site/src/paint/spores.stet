// Spores in the air and on the ground, and the marks that count them.
import browser
import ../rules/census
import ../rules/curves { between, ramp }
import ../rules/flight { Spore }
import ../rules/journey { heir_of }
import ../rules/meadow { Meadow }
import ../rules/night { Night }
import ../words
import ./brush { Pen, dot, glow, label }
import ./camera { Camera }
import ./color { gold, moss_green }

// The pen is in millimeters. A spore stays a few pixels wide, however far off the camera is.
pub fn paint_spores(pen: Pen, camera: Camera, meadow: Meadow, night: Night) {
  pixel = 1.0 / camera.scale
  for spore in night.spores {
    if night.clock >= spore.lands_at {
      paint_landed(pen, spore, meadow.ground_at(spore.place) == :damp, night.clock, pixel)
    } else if night.clock >= spore.released_at {
      paint_flying(pen, spore, night.clock, pixel)
    }
  }
}

pub fn paint_flying(pen: Pen, spore: Spore, clock: Int, pixel: F64) {
  pen.stroke_style = gold.css(0.22)
  pen.line_width = 1.2 * pixel
  pen.begin_path()
  for ago in 0..=400 by 100 {
    behind = spore.position(clock - ago)
    pen.line_to(behind.x, behind.y)
  }

  pen.stroke()
  at = spore.position(clock)
  glow(pen, at.x, at.y, 10.0 * pixel, gold, 0.7)
  pen.fill_style = "#fff6d6"
  dot(pen, at.x, at.y, 1.9 * pixel)
}

// A spore flashes as it finds damp soil, and goes dull anywhere else.
fn paint_landed(pen: Pen, spore: Spore, is_alive: Bool, clock: Int, pixel: F64) {
  (x, y) = (F64(spore.place), between(0.0, 7.0, spore.released_at, 80) * pixel)
  flash = 1.0 - ramp(F64(clock - spore.lands_at), 0.0, 900.0)
  if is_alive { glow(pen, x, y, (8.0 + 26.0 * flash) * pixel, gold, 0.7) }
  pen.fill_style = if is_alive { "#fff6d6" } else { "#b79f78" }
  dot(pen, x, y, 1.8 * pixel)
}

// Traces the flight of the spore that the next mushroom grows from. The pen is in millimeters.
pub fn paint_heirs_flight(pen: Pen, camera: Camera, meadow: Meadow, night: Night) {
  heir = heir_of(meadow, night) else return
  spore = night.spores.first_where(each => each.place == heir and each.lands_at <= night.clock)
    else return
  pen.save()
  pen.stroke_style = "#fff0c0"
  pen.line_width = 2.2 / camera.scale
  pen.line_cap = :round
  pen.set_line_dash([0.1, 7.0 / camera.scale])
  pen.begin_path()
  for point in spore.path { pen.line_to(point.x, point.y) }
  pen.stroke()
  pen.restore()
}

// Writes under each patch how many spores are on it. The pen is in pixels.
pub fn paint_counts(pen: Pen, camera: Camera, meadow: Meadow, places: [Int]) {
  for (patch, count) in census.by_patch(meadow, places) {
    x = camera.x_of(F64(patch.from + patch.to) / 2.0)
    if patch.ground == :damp {
      label(pen, "{count}", x, camera.ground + 52.0, ink: "#0b2416", paper: moss_green.css())
    } else {
      // Dry ground is in a row of its own, since its patches can be too narrow for a label.
      depth = if patch.ground == :dry { 26.0 } else { 52.0 }
      label(pen, "{count}", x, camera.ground + depth, ink: "#e2d8c8", paper: "#40363a")
    }
  }
}

// Plants a flag where the next mushroom will grow, or where a line ended. The pen is in pixels.
pub fn paint_flag(pen: Pen, camera: Camera, place: Int, text: Str) {
  (x, top) = (camera.x_of(F64(place)), camera.ground - 62.0)
  glow(pen, x, camera.ground, 46.0, gold, 0.6)
  pen.fill_style = gold.css()
  pen.fill_rect(x - 0.75, top, 1.5, camera.ground - top)
  label(pen, text, x, top, ink: "#2a1c0c", paper: gold.css())
}
