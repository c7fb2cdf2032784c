// The threads under a mushroom, with a bead for each drop of water that it has yet to spend.
// The pen is in millimeters.
import browser
import math { pi }
import ../rules/curves { between, ramp }
import ../rules/flight { Point }
import ../rules/night { Night, night_water, sprouting_time }
import ./brush { Pen, dot }
import ./color { gold, water_blue }

const thread_count = 10
const beads_per_thread = night_water / thread_count

fn on_thread(night: Night, thread: Int, step: Int) -> Point {
  spread = ramp(F64(night.clock), 0.0, F64(sprouting_time))
  wander = 0.1 * (F64(step) * 0.7 + between(0.0, 6.0, thread, night.site.seed)).sin()
  angle = pi * (F64(thread) + 1.0) / F64(thread_count + 1) + wander
  reach = spread * (14.0 + F64(step) * between(6.0, 7.5, thread, 70))
  Point { x: F64(night.site.origin) + 1.8 * reach * angle.cos(), y: -4.0 - reach * angle.sin() }
}

pub fn paint_roots(pen: Pen, night: Night) {
  // There's a bead for each drop that's in neither the stalk nor a spore that has left the cap.
  claim dot.calls.size
    == 100 - night.stalk_water - night.spores.count(spore => spore.released_at <= night.clock)

  pen.stroke_style = "#f3e6c940"
  pen.line_width = 1.1
  pen.begin_path()
  for thread in 0..thread_count {
    pen.move_to(night.site.origin, 0)
    for step in 0..=beads_per_thread {
      point = on_thread(night, thread, step)
      pen.line_to(point.x, point.y)
    }
  }

  pen.stroke()

  pen.fill_style = (if night.is_open { gold } else { water_blue }).css()
  released = night.spores.count(spore => spore.released_at <= night.clock)
  for bead in 0..night.spore_water() - released {
    point = on_thread(night, bead * 3 % thread_count, 1 + bead / thread_count)
    dot(pen, point.x, point.y, 2.5)
  }
}
