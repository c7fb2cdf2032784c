// A parasol mushroom. The pen is in millimeters.
import browser
import ../rules/curves { between, mix, ramp, scatter }
import ../rules/flight { Point }
import ../rules/night {
  Pose, height_after, height_per_drop, night_water, sprouting_time, time_after, time_per_drop,
}
import ./brush { Pen, glow, oval, wash }
import ./color { gold, pale }

// The height eases up to each drop's worth, so that the stalk rises without jerks.
fn shown_height(pose: Pose) -> F64 {
  height = F64(height_after(pose.stalk_water))
  if pose.stalk_water == 0 { return height }
  caught_up = min(F64(pose.clock - time_after(pose.stalk_water)) / F64(time_per_drop), 1.0)
  height - F64(height_per_drop) * (1.0 - caught_up)
}

pub fn paint_mushroom(pen: Pen, pose: Pose) {
  (height, openness) = (shown_height(pose), pose.openness())
  pen.save()
  move_to_foot(pen, pose)
  glow(pen, 0.0, height, mix(110.0, 210.0, openness), gold, 0.2)
  paint_stalk(pen, height, openness)
  move_up_to_cap(pen, pose)
  paint_cap(pen, openness)
  paint_gills(pen, openness)
  pen.restore()
}

// A rival's mushroom has the same shape, but the meadow shows through it.
pub fn paint_pale_mushroom(pen: Pen, pose: Pose) {
  (height, openness) = (shown_height(pose), pose.openness())
  (crown, rim) = (outline(0.0, openness), outline(1.0, openness))
  pen.save()
  move_to_foot(pen, pose)
  pen.fill_style = pale.css(0.5)
  fill_stalk(pen, height + rim.y * cap_size(pose))
  move_up_to_cap(pen, pose)
  oval(pen, 0.0, rim.y, rim.x - 1.0, 9.0 * openness)
  pen.fill_style = wash(pen, crown.y, rim.y, [pale.css(0.75), pale.css(0.5)])
  fill_cap(pen, openness)
  pen.restore()
}

fn move_to_foot(pen: Pen, pose: Pose) {
  sprouted = mix(0.05, 1.0, ramp(F64(pose.clock), 0.0, F64(sprouting_time)))
  pen.translate(pose.origin, 0)
  pen.scale(sprouted, sprouted)
}

fn move_up_to_cap(pen: Pen, pose: Pose) {
  pen.translate(0, shown_height(pose))
  pen.rotate(0.07 * pose.openness())
  pen.scale(cap_size(pose), cap_size(pose))
}

// The cap is made from the water that the stalk has left.
fn cap_size(pose: Pose) -> F64 {
  mix(0.72, 1.25, F64(night_water - pose.stalk_water) / F64(night_water))
}

fn paint_stalk(pen: Pen, height: F64, openness: F64) {
  skin = pen.create_linear_gradient(-9, 0, 9, 0)
  skin.add_color_stop(0, "#94795f")
  skin.add_color_stop(0.65, "#f3e6c9")
  skin.add_color_stop(1, "#d9c5a2")
  pen.fill_style = skin
  fill_stalk(pen, height)
  oval(pen, 0.0, 4.0, 14.0, 10.0)
  paint_snakeskin(pen, height - 48.0)

  // The veil leaves a loose ring, which slips a little as the cap lifts off it.
  ring = height - mix(24.0, 42.0, openness)
  pen.fill_style = "#8d7052"
  oval(pen, 0.0, ring - 3.0, 10.5, 3.2)
  pen.fill_style = "#f8efd9"
  oval(pen, 0.0, ring, 12.5, 3.4)
}

fn fill_stalk(pen: Pen, height: F64) {
  pen.begin_path()
  pen.move_to(-13, 4)
  pen.bezier_curve_to(-6, 24, -7, height * 0.5, -5, height)
  pen.line_to(5, height)
  pen.bezier_curve_to(7, height * 0.5, 6, 24, 13, 4)
  pen.fill()
}

fn paint_snakeskin(pen: Pen, top: F64) {
  pen.stroke_style = "#6d4c3299"
  pen.line_width = 1.3
  pen.begin_path()
  for band in 18..top.to_int_clamped() by 7 {
    pen.move_to(-5.5, band)
    for step in 1..=4 {
      pen.line_to(F64(step) * 2.7 - 5.5, F64(band) + between(-2.2, 2.2, band, step))
    }
  }

  pen.stroke()
}

// A point on the cap's right edge, from its crown at 0 to its rim at 1. The cap starts as an egg.
fn outline(along: F64, openness: F64) -> Point {
  (egg, parasol) = (along * 2.8, along * 1.3)
  Point {
    x: mix(23.0 * egg.sin() * (0.85 + 0.25 * along), 96.0 * parasol.sin(), openness),
    y: mix(8.0 + 30.0 * egg.cos(), 54.0 * parasol.cos() - 14.0, openness * openness),
  }
}

fn paint_cap(pen: Pen, openness: F64) {
  (crown, rim) = (outline(0.0, openness), outline(1.0, openness))
  pen.fill_style = wash(pen, crown.y, rim.y, ["#9c7350", "#e6cfa6", "#f6ead0", "#fff8e6"])
  fill_cap(pen, openness)

  // The brown skin cracks into scales as the cap stretches.
  pen.fill_style = "#7b5335cc"
  for i in 0..54 {
    edge = outline(mix(0.2, 0.84, (F64(i) / 54.0).sqrt()), openness)
    across = 1.84 * (F64(i) * 0.618).floor_mod(1.0) - 0.92
    size = mix(1.8, 3.8, openness) * (0.6 + 0.7 * scatter(i, 60))
    oval(pen, edge.x * across, edge.y - 1.0, size, size * 0.42, turn: -0.5 * across * openness)
  }

  pen.fill_style = "#67432b"
  oval(pen, 0.0, crown.y - mix(4.0, 1.0, openness), mix(10.0, 15.0, openness), 5.5)
}

fn fill_cap(pen: Pen, openness: F64) {
  pen.begin_path()
  for step in -16..=16 {
    edge = outline(F64(step.abs()) / 16.0, openness)
    pen.line_to(edge.x.copysign(F64(step)), edge.y)
  }

  pen.fill()
}

fn paint_gills(pen: Pen, openness: F64) {
  rim = outline(1.0, openness)
  depth = 9.0 * openness
  pen.fill_style = wash(pen, rim.y + depth, rim.y - depth, ["#b9833f", "#ffe2a3"])
  oval(pen, 0.0, rim.y, rim.x - 1.0, depth)
  pen.stroke_style = "#8a5c2c77"
  pen.line_width = 0.7 * openness + 0.01
  pen.begin_path()
  for gill in 0..44 {
    angle = F64(gill) / 7.0
    pen.move_to(0, rim.y + depth * 0.3)
    pen.line_to((rim.x - 2.0) * angle.cos(), rim.y + depth * angle.sin())
  }

  pen.stroke()
  pen.fill_style = "#dcc7a2"
  pen.fill_rect(-4.8, rim.y - depth - 1.0, 9.6, depth * 1.4)
}
