// Where the camera should look.
import ../rules/curves { mix }
import ../rules/gains { gain }
import ../rules/journey { Journey }
import ../rules/night { Night }
import ./camera { Camera }

// A close view has room for the tallest mushroom, and for some of the wind that's on its way.
const close_height = 580.0
const close_width = 640.0

// These are shares of a close view's scale. The camera starts to draw back as the cap opens, and by
// dawn it has drawn back enough to leave sky for the report. It follows no spore beyond the widest.
const closest_in_flight = 0.95
const closest_at_dawn = 0.6
const widest = 0.42

// The camera trails its goal, so it aims where a spore will be in this many milliseconds.
const look_ahead = 400

// This many millimeters are kept in view on each side of whatever is being followed.
const margin = 330.0

// After a flight of up to this many millimeters, it draws back as far as it takes to show the
// parent.
const short_flight = 2_000

// An open cap rises this many millimeters above its stalk.
const cap_rise = 50.0

// With fewer pixels than this under the dawn report, a mushroom that fit would be too small to see.
const least_headroom = 60.0

// The dawn report reaches `covered` pixels down the picture.
pub fn frame(journey: Journey, width: F64, height: F64, covered: F64 = 0.0) -> Camera {
  night = journey.tonight
  origin = F64(night.site.origin)
  close = close_on(origin, width, height)
  leader = night.spores.map(spore => spore.position(night.clock + look_ahead).x).max() else origin
  match night.stage() {
    :sprouting | :rising => close
    :drifting => take_in(close, origin, leader, farthest: widest, closest: closest_in_flight)
    :settled => frame_dawn(journey, close, leader, covered)
  }
}

fn frame_dawn(journey: Journey, close: Camera, leader: F64, covered: F64) -> Camera {
  night = journey.tonight
  origin = F64(night.site.origin)

  // Spores that overshot the heir are shown only as far as the parent stays in view too.
  room = close.width / (widest * close.scale) - 2.0 * margin
  last = max(F64(journey.distance()), min(leader, origin + room))
  if gain(night.site.origin, journey.distance()) <= short_flight {
    closest = closest_under_report(close, night, covered)
    take_in(close, origin, last, farthest: 0.0, closest: closest)
  } else {
    take_in(close, origin, last, farthest: widest, closest: closest_at_dawn)
  }
}

// How close a dawn's view can be without the report hiding the parent's cap.
fn closest_under_report(close: Camera, night: Night, covered: F64) -> F64 {
  headroom = close.ground - covered
  if headroom < least_headroom { return closest_at_dawn }
  min(closest_at_dawn, headroom / (F64(night.height()) + cap_rise) / close.scale)
}

// The soil takes a fifth of the picture's height, within limits that suit the counts on it. The
// mushroom stands a tenth of the width right of the middle, since gusts come from the left.
fn close_on(place: F64, width: F64, height: F64) -> Camera {
  ground = max(height - (height * 0.2).clamp(68.0, 150.0), 1.0)
  scale = min(ground / close_height, width / close_width)
  Camera { width, height, ground, center: place - 0.1 * width / scale, scale }
}

// Draws back to show both places. If they're too far apart for that, it keeps `to` in view.
// `farthest` and `closest` are shares of the close view's scale.
fn take_in(close: Camera, from: F64, to: F64, farthest: F64, closest: F64) -> Camera {
  fitting = close.width / (to - from + 2.0 * margin)
  scale = fitting.clamp(farthest * close.scale, closest * close.scale)
  Camera { ..close, scale, center: max((from + to) / 2.0, to + margin - close.width / 2.0 / scale) }
}

// The camera that has gone a share of the way to its goal.
pub fn glide(camera: Camera, goal: Camera, share: F64) -> Camera {
  Camera {
    ..goal,
    center: mix(camera.center, goal.center, share),
    scale: mix(camera.scale, goal.scale, share),
  }
}
