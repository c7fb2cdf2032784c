// Gusts, as streaks of silver with petals caught in them. The pen is in millimeters.
import browser
import math { pi }
import ../rules/curves { between, ramp, scatter }
import ../rules/wind { Gust, lookout_distance }
import ./air { Air }
import ./brush { Pen, oval }
import ./camera { Camera }
import ./color { silver }

pub fn paint_gusts(pen: Pen, camera: Camera, air: Air) {
  pen.save()
  for gust in air.gusts {
    front = F64(air.origin + gust.front(air.clock))
    if not camera.sees(front - F64(gust.length), front) { continue }
    pen.global_alpha = ramp(F64(gust.front(air.clock) + lookout_distance), -100.0, 200.0)

    // A stronger gust has more of everything.
    for i in 0..gust.strength / 16 { paint_streak(pen, gust, front, i) }
    for i in 0..gust.strength / 40 { paint_petal(pen, gust, front, i) }
  }

  pen.restore()
}

// A streak follows a wavy line that's fixed in the meadow, so that it seems to slither along.
fn paint_streak(pen: Pen, gust: Gust, front: F64, index: Int) {
  salt = gust.arrives_at
  length = between(160.0, 380.0, index, salt)
  head = front - (F64(gust.length) - length) * (F64(index) * 0.618).floor_mod(1.0)
  level = between(130.0, 470.0, index, salt + 1)
  thickness = between(0.7, 2.0, index, salt + 2)
  pen.fill_style = silver.css(between(0.18, 0.55, index, salt + 3))
  pen.begin_path()
  for step in -14..=14 {
    along = F64(step.abs()) / 14.0
    x = head - along * length
    wave = 15.0 * (x / 105.0 + level / 70.0).sin()
    pen.line_to(x, level + wave + (thickness * (pi * along.sqrt()).sin()).copysign(F64(step)))
  }

  pen.fill()
}

fn paint_petal(pen: Pen, gust: Gust, front: F64, index: Int) {
  x = front - F64(gust.length) * scatter(index, gust.arrives_at + 4)
  y = between(160.0, 430.0, index, gust.arrives_at + 5) + 30.0 * (x / 130.0 + F64(index)).sin()
  pen.fill_style = if index % 2 == 0 { "#b9aef0" } else { "#8fc7a8" }
  oval(pen, x, y, 6.0, 0.6 + 2.2 * (x / 47.0).sin().abs(), turn: -x / 60.0)
}
