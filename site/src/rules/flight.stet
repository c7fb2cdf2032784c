// How one spore drifts from the cap to the ground.
import math { tau }
import ./curves { between, mix, ramp, scatter }
import ./meadow { Meadow }
import ./wind { Wind }

// The cap takes this many milliseconds to open, and sheds nothing until its veil has torn.
pub const opening_time = 2_400
const veil_time = 700

const step_time = 100

// Where a night's mushroom stands, and the weather there. The seed decides each spore's build.
pub data Site { origin: Int, wind: Wind, seed: Int }

// A place in the meadow and a height above the ground, in millimeters.
pub data Point { x: F64, y: F64 }

// A spore's whole flight. `path` has a point for each step, and ends on the ground at `place`.
pub type Spore {
  pub readonly released_at: Int,
  pub readonly lands_at: Int,
  pub readonly place: Int,
  pub readonly path: List<Point>,
}
  claim @lands_at == @released_at + (@path.size - 1) * step_time
  claim identical(@path.last(), some(Point { x: F64(@place), y: 0.0 }))

// What makes one spore fly differently from the next.
data Build { sink_speed: F64, flutter_rate: F64, flutter_phase: F64 }

// A few spores are much lighter than the rest, so a larger crop has a longer reach.
fn Build.new(index: Int, seed: Int) -> Build {
  Build {
    sink_speed: mix(0.0, 135.0, scatter(index, seed + 1).pow(0.55)),
    flutter_rate: between(1.2, 2.8, index, seed + 2),
    flutter_phase: between(0.0, tau, index, seed + 3),
  }
}

// How much of the wind reaches a point. Deep in the grass, the air is almost still.
fn exposure(meadow: Meadow, at: Point) -> F64 {
  grass = meadow.grass_at(at.x)
  mix(0.2, 1.0, ramp(at.y, 0.5 * grass, 1.1 * grass))
}

// A gust lifts a spore as well as pushing it. Dew gathers on it as it flies, so it always lands.
fn drift(meadow: Meadow, site: Site, build: Build, at: Point, time: Int, age: Int) -> Point {
  speed = site.wind.speed_at(at.x.to_int_clamped() - site.origin, time)
  exposed = exposure(meadow, at)
  angle = build.flutter_phase + build.flutter_rate * F64(time) / 1000.0
  lift = 0.16 * F64(speed - site.wind.breeze) + 42.0 * angle.sin()
  sink = build.sink_speed + 14.0 * F64(age) / 1000.0
  seconds = F64(step_time) / 1000.0
  Point {
    x: at.x + seconds * exposed * F64(speed) * (1.0 + 0.2 * angle.cos()),
    y: at.y + seconds * (exposed * lift - sink),
  }
}

// The flight of spore number `index`, from a cap at `height` that starts to open at `opened_at`.
pub fn fly(meadow: Meadow, site: Site, height: Int, opened_at: Int, index: Int) -> Spore {
  // No spore lands upwind, so the one that's farthest along the meadow is also the farthest away.
  claim result.place >= site.origin

  build = Build(index, site.seed)
  delay = between(F64(veil_time), F64(opening_time), index, site.seed + 4)
  released_at = opened_at + delay.to_int_clamped()
  var at = Point { x: F64(site.origin) + between(8.0, 60.0, index, site.seed), y: F64(height) }
  var path = List<Point>(), time = released_at
  while at.y > 0.0 {
    path.push(at)
    at = drift(meadow, site, build, at, time, time - released_at)
    time += step_time
  }

  place = at.x.to_int_clamped(low: site.origin)
  path.push(Point { x: F64(place), y: 0.0 })
  Spore { released_at, lands_at: time, place, path }
}

// Where the spore is at `time`. That's under the cap before its flight, and on the ground after.
pub fn Spore.position(self, time: Int) -> Point {
  // A spore that has landed lies where it's counted.
  claim if time >= @lands_at { identical(result, Point { x: F64(@place), y: 0.0 }) }

  flown = time.clamp(@released_at, @lands_at) - @released_at
  from = @path[flown / step_time]
  to = @path.get(flown / step_time + 1) else return from
  share = F64(flown % step_time) / F64(step_time)
  Point { x: mix(from.x, to.x, share), y: mix(from.y, to.y, share) }
}
