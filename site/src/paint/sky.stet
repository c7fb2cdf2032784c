// Everything behind the meadow. `twilight` is 0 in the dead of night, and 1 at dusk or dawn.
import browser
import math { pi }
import ../rules/curves { between, mix, rolling, scatter }
import ./brush { Pen, dot, glow, in_meadow, oval, wash }
import ./camera { Camera }
import ./color { Color, rgb, silver }

// These go from the top of the sky down to the horizon.
const night_sky = [0x070b1f, 0x0e1a3c, 0x1a3358, 0x2c5470, 0x3a6878]
const twilight_sky = [0x161a45, 0x3b3570, 0x92567f, 0xe8906f, 0xffcf8a]

fn sky_color(band: Int, twilight: F64) -> Color {
  rgb(night_sky[band]).toward(rgb(twilight_sky[band]), twilight)
}

pub fn paint_sky(pen: Pen, camera: Camera, twilight: F64, seconds: F64) {
  fill_sky(pen, camera, twilight)
  far = camera.distant(0.02)
  in_meadow(pen, far, () => paint_stars(pen, far, mix(1.0, 0.5, twilight), seconds))
}

// A sky with dusk at its left end and dawn at its right. The canvas has to start out clear, since
// the middle of the twilight is rubbed out, and the night is then painted behind it.
pub fn paint_long_sky(pen: Pen, camera: Camera) {
  fill_sky(pen, camera, 1.0)
  eraser = pen.create_linear_gradient(0, 0, camera.width, 0)
  for (at, color) in [(0.0, "#0003"), (0.35, "#000"), (0.6, "#000"), (0.95, "#0000")] {
    eraser.add_color_stop(at, color)
  }

  pen.save()
  pen.global_composite_operation = :destination_out
  pen.fill_style = eraser
  pen.fill_rect(0, 0, camera.width, camera.height)
  pen.global_composite_operation = :destination_over
  fill_sky(pen, camera, 0.0)
  pen.restore()
  far = camera.distant(0.0)
  in_meadow(pen, far, () => paint_stars(pen, far, 1.0, 0.0))
}

fn fill_sky(pen: Pen, camera: Camera, twilight: F64) {
  sky = pen.create_linear_gradient(0, 0, 0, camera.ground)
  for band in 0..night_sky.size {
    sky.add_color_stop(F64(band) * 0.22, sky_color(band, twilight).css())
  }

  pen.fill_style = sky
  pen.fill_rect(0, 0, camera.width, camera.ground + 1.0)
}

fn paint_stars(pen: Pen, camera: Camera, brightness: F64, seconds: F64) {
  pen.fill_style = "#f2f4ff"
  (first, last) = camera.indexes(9.0, 0.0)
  for i in first..=last {
    height = between(190.0, 600.0, i, 1)
    twinkle = 0.7 + 0.3 * (seconds * between(0.6, 2.0, i, 2) + F64(i)).sin()
    pen.global_alpha = brightness * twinkle * (height - 190.0) / 410.0
    dot(pen, (F64(i) + scatter(i, 3)) * 9.0, height, 0.6 + 1.3 * scatter(i, 4).powi(4))
  }
}

// `fullness` is 0 for a new moon, and 1 for a full one. The rest is in pixels.
pub fn paint_moon(pen: Pen, x: F64, y: F64, radius: F64, fullness: F64) {
  glow(pen, x, y, radius * 6.0, silver, mix(0.1, 0.3, fullness))
  pen.fill_style = "#39426ee6"
  dot(pen, x, y, radius)
  bulge = 2.0 * fullness - 1.0
  pen.fill_style = "#fbf5dc"
  pen.begin_path()
  pen.ellipse(x, y, radius, radius, 0.4, -pi / 2.0, pi / 2.0)
  pen.ellipse(x, y, radius * bulge.abs(), radius, 0.4, pi / 2.0, -pi / 2.0, bulge < 0.0)
  pen.fill()
}

// `haze` is how much of the sky's color it takes on.
table Ridge | pace: F64 | low: F64 | high: F64 | tree_size: F64 | haze: F64 {
  far       | 0.05      | 110.0    | 215.0     | 5.0            | 0.72
  middle    | 0.14      | 75.0     | 150.0     | 11.0           | 0.5
  near      | 0.3       | 40.0     | 85.0      | 21.0           | 0.28
}

fn Ridge.height_at(self, x: F64) -> F64 {
  mix(@low, @high, 0.85 * rolling(x / 430.0, Int(self)) + 0.15 * rolling(x / 130.0, 9))
}

pub fn paint_hills(pen: Pen, camera: Camera, twilight: F64) {
  air = sky_color(2, twilight).toward(rgb(0x35558a), 0.45)
  for ridge in Ridge.all {
    far = camera.distant(ridge.pace)
    color = rgb(0x081820).toward(air, ridge.haze)
    mist = color.toward(sky_color(4, twilight), 0.22)
    in_meadow(pen, far, () => {
      pen.fill_style = color.css()
      paint_trees(pen, far, ridge)
      pen.fill_style = wash(pen, ridge.low, 0.0, [color.css(), mist.css()])
      paint_ridge(pen, far, ridge)
    })
  }
}

fn paint_ridge(pen: Pen, camera: Camera, ridge: Ridge) {
  (first, last) = camera.indexes(20.0, 0.0)
  pen.begin_path()
  pen.move_to(F64(first) * 20.0, -2)
  for i in first..=last { pen.line_to(F64(i) * 20.0, ridge.height_at(F64(i) * 20.0)) }
  pen.line_to(F64(last) * 20.0, -2)
  pen.fill()
}

fn paint_trees(pen: Pen, camera: Camera, ridge: Ridge) {
  spacing = ridge.tree_size * 2.6
  (first, last) = camera.indexes(spacing, 2.0 * spacing)
  for i in first..=last {
    if rolling(F64(i) / 3.0, 20 + Int(ridge)) < 0.72 { continue }
    x = (F64(i) + scatter(i, 5)) * spacing
    (foot, size) = (ridge.height_at(x), ridge.tree_size * between(0.6, 1.3, i, 6))
    pen.fill_rect(x - size * 0.09, foot - 3.0, size * 0.18, size + 3.0)
    for bough in 0..9 {
      (angle, out) = (F64(bough + i) * 2.4, size * 0.27 * F64(bough).sqrt())
      y = foot + size * 1.25 + 0.75 * out * angle.sin()
      oval(pen, x + out * angle.cos(), y, size * 0.45, size * 0.36)
    }
  }
}
