// The ground, cut away to show which patches are damp. The pen is in the meadow's millimeters.
import browser
import ../rules/curves { between, mix, scatter }
import ../rules/meadow { Meadow, Patch }
import ./brush { Pen, dot, glow, oval, wash }
import ./camera { Camera }
import ./color { moss_green }

pub fn paint_soil(pen: Pen, camera: Camera, meadow: Meadow, seconds: F64) {
  paint_earth(pen, camera)
  for patch in meadow.patches {
    if not camera.sees(F64(patch.from) - 100.0, F64(patch.to) + 100.0) { continue }
    match patch.ground {
      :damp => paint_moss(pen, patch, seconds)
      :dry => paint_cracks(pen, patch)
      :stone => paint_stones(pen, patch)
      :pond => paint_pond(pen, patch, seconds)
    }
  }
}

fn paint_earth(pen: Pen, camera: Camera) {
  depth = (camera.height - camera.ground) / camera.scale + 1.0
  width = camera.right() - camera.left()
  pen.fill_style = wash(pen, 0.0, -depth, ["#33261f", "#1c1517", "#100d12"])
  pen.fill_rect(camera.left(), -depth, width, depth)
  pen.fill_style = wash(pen, 0.0, -34.0, ["#86694a", "#55402e99", "#33261f00"])
  pen.fill_rect(camera.left(), -34, width, 34)
  pen.fill_style = "#c9a98014"
  (first, last) = camera.indexes(19.0, 10.0)
  for i in first..=last {
    size = 1.5 + 6.0 * scatter(i, 30).powi(3)
    oval(pen, F64(i) * 19.0, -between(16.0, 130.0, i, 31), size * 1.4, size, turn: F64(i))
  }
}

fn across(patch: Patch, share: F64) -> F64 { mix(F64(patch.from), F64(patch.to), share) }

// Fills a hollow that's exactly as wide as the patch.
fn fill_hollow(pen: Pen, patch: Patch, depth: F64) {
  pen.begin_path()
  pen.move_to(patch.from, 1)
  pen.bezier_curve_to(across(patch, 0.08), -depth, across(patch, 0.92), -depth, patch.to, 1)
  pen.fill()
}

fn paint_moss(pen: Pen, patch: Patch, seconds: F64) {
  glow(pen, across(patch, 0.5), 0.0, F64(patch.to - patch.from) * 0.62, moss_green, 0.16)
  pen.fill_style = wash(pen, 0.0, -75.0, ["#1f6a4a", "#143f36dd", "#10282800"])
  fill_hollow(pen, patch, 100.0)
  for x in patch.from + 7..patch.to - 5 by 7 {
    pen.fill_style = ["#2f8a55", "#45a866", "#66c67c"][x.floor_mod(3)]
    oval(pen, F64(x), between(-3.0, 3.0, x, 32), 8.0, between(4.0, 9.0, x, 33))
    pen.fill_style = "#d5ffe0"
    sparkle = max(0.0, (seconds * 1.3 + 60.0 * scatter(x, 34)).sin())
    dot(pen, F64(x) - 4.0, between(2.0, 13.0, x, 35), 1.5 * sparkle)
  }
}

fn paint_cracks(pen: Pen, patch: Patch) {
  pen.stroke_style = "#241a16aa"
  pen.line_width = 1.4
  pen.begin_path()
  for start in patch.from + 10..patch.to - 30 by 38 {
    x = F64(start) + between(0.0, 24.0, start, 36)
    pen.move_to(x, 0)
    pen.line_to(x + between(-6.0, 6.0, start, 37), -8)
    pen.line_to(x + between(-6.0, 6.0, start, 38), -between(12.0, 26.0, start, 39))
  }

  pen.stroke()
}

fn paint_stones(pen: Pen, patch: Patch) {
  count = (patch.to - patch.from).ceil_div(75)
  radius = F64(patch.to - patch.from) / F64(count) / 2.0
  for i in 0..count {
    x = across(patch, (F64(i) + 0.5) / F64(count))
    (height, turn) = (between(20.0, 34.0, i, patch.from), between(-0.3, 0.3, i, patch.to))
    pen.fill_style = wash(pen, 22.0, -46.0, ["#a4a9b8", "#5d6274", "#2b2a35"])
    oval(pen, x, -12.0, radius * 1.06, height, turn: turn)
    oval(pen, x + radius * turn * 2.0, -height - 8.0, radius * 0.5, 10.0, turn: -turn)
    pen.fill_style = "#ffffff22"
    oval(pen, x + radius * 0.2, height * 0.55 - 12.0, radius * 0.45, 4.0, turn: turn - 0.15)
  }
}

fn paint_pond(pen: Pen, patch: Patch, seconds: F64) {
  pen.fill_style = wash(pen, 1.0, -68.0, ["#5d93d6", "#2c4f96", "#1a2550"])
  fill_hollow(pen, patch, 90.0)
  pen.fill_style = "#cfe6ff66"
  for i in 0..(patch.to - patch.from) / 30 {
    x = across(patch, between(0.2, 0.8, i, patch.from)) + 7.0 * (seconds + F64(i)).sin()
    oval(pen, x, -between(2.0, 26.0, i, patch.to), between(8.0, 22.0, i, 40), 0.9)
  }
}
