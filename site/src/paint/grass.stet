// Grass and flowers, which bow and turn silver under a gust. The pen is in millimeters.
import browser
import math { tau }
import ../rules/curves { between, mix, scatter }
import ../rules/flight { Point }
import ../rules/meadow { Meadow }
import ./air { Air }
import ./brush { Pen, dot, oval, wash }
import ./camera { Camera }
import ./color { Color, rgb, silver }

// A blade that's rooted this far out of view may still lean into it.
const longest_lean = 240.0

// `stature` is a share of the height that shelters spores from the wind.
table Row | spacing: F64 | stature: F64 | color: Int {
  back    | 7.0          | 1.08         | 0x123a3c
  middle  | 11.0         | 0.95         | 0x1d5650
  front   | 19.0         | 0.7          | 0x2f7560
}

pub fn paint_grass(pen: Pen, camera: Camera, meadow: Meadow, air: Air) {
  paint_row(pen, camera, meadow, air, :back)
  paint_row(pen, camera, meadow, air, :middle)
  paint_flowers(pen, camera, meadow, air)
  paint_row(pen, camera, meadow, air, :front)
  pen.fill_style = wash(pen, 0.0, 90.0, ["#04121699", "#04121600"])
  pen.fill_rect(camera.left(), 0, camera.right() - camera.left(), 90)
}

// Each blade has a flat color, since hundreds of shapes are slow to fill with a gradient.
fn paint_row(pen: Pen, camera: Camera, meadow: Meadow, air: Air, row: Row) {
  var last_sheen: F64? = none
  (first, last) = camera.indexes(row.spacing, longest_lean)
  for i in first..=last {
    x = (F64(i) + scatter(i, row.color)) * row.spacing
    sheen = (0.42 * air.gustiness(x)).round_to(2)
    if sheen != last_sheen { pen.fill_style = rgb(row.color).toward(silver, sheen).css() }
    last_sheen = sheen
    height = meadow.grass_at(x) * row.stature * between(0.68, 1.0, i, row.color + 1)
    _ = paint_blade(pen, x, height, air.lean(x) + between(-0.2, 0.16, i, row.color + 2), 3.2)
  }
}

// Returns where its tip is.
fn paint_blade(pen: Pen, x: F64, height: F64, lean: F64, half_width: F64) -> Point {
  tip = Point { x: x + lean * height, y: height * (1.0 - 0.4 * lean * lean) }
  pen.begin_path()
  pen.move_to(x - half_width, 0)
  pen.quadratic_curve_to(x - half_width, height * 0.62, tip.x, tip.y)
  pen.quadratic_curve_to(x + half_width, height * 0.6, x + half_width, 0)
  pen.fill()
  tip
}

fn paint_flowers(pen: Pen, camera: Camera, meadow: Meadow, air: Air) {
  (first, last) = camera.indexes(70.0, longest_lean)
  for i in first..=last {
    x = (F64(i) + scatter(i, 50)) * 70.0
    lean = 0.8 * air.lean(x) + between(-0.14, 0.08, i, 51)
    pen.fill_style = "#4b846c"
    tip = paint_blade(pen, x, meadow.grass_at(x) * between(0.7, 1.02, i, 52), lean, 1.5)
    pen.save()
    pen.translate(tip.x, tip.y - 3.0)
    pen.rotate(-1.8 * lean)
    kind = scatter(i, 53)
    if kind < 0.18 {
      paint_daisy(pen)
    } else if kind < 0.34 {
      paint_yarrow(pen)
    } else if kind < 0.5 {
      paint_spike(pen, "#9a8fe0")
    } else {
      paint_spike(pen, "#7f9f7c")
    }

    pen.restore()
  }
}

fn paint_daisy(pen: Pen) {
  pen.fill_style = "#ccd8e4"
  for petal in 0..9 {
    angle = tau * F64(petal) / 9.0
    oval(pen, 7.0 * angle.cos(), 4.5 * angle.sin(), 4.2, 1.7, turn: angle)
  }

  pen.fill_style = "#b39a58"
  oval(pen, 0.0, 0.5, 3.0, 2.3)
}

fn paint_yarrow(pen: Pen) {
  for floret in -3..=3 {
    angle = F64(floret) * 0.3
    (x, y) = (17.0 * angle.sin(), 13.0 * angle.cos())
    pen.fill_style = "#4b846c"
    oval(pen, x / 2.0, y / 2.0, 0.5, 8.0, turn: -angle * 1.15)
    pen.fill_style = "#b9cbd0"
    dot(pen, x, y, 2.7)
  }
}

fn paint_spike(pen: Pen, color: Str) {
  pen.fill_style = color
  for seed in 0..7 {
    side = if seed % 2 == 0 { 1.0 } else { -1.0 }
    oval(pen, side * 1.8, F64(seed) * 3.6 - 6.0, 1.6, 3.8, turn: -side * 0.45)
  }
}
