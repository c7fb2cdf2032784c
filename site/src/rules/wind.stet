// One night's wind: a steady breeze, and gusts that roll across the meadow from upwind.
// A distance is in millimeters downwind of the night's mushroom, a time is in milliseconds since
// dusk, and a speed is in millimeters a second.
import random

// Every gust is in sight for this long before it reaches the mushroom.
pub const warning_time = 4_000

const gust_ms_per_mm = 2

// How far upwind a gust comes into sight.
pub const lookout_distance = warning_time / gust_ms_per_mm

// No more gusts arrive after this time, when the night is long over.
const calm_time = 32_000

pub data Gust { key arrives_at: Int, length: Int, strength: Int }

// How far downwind the gust's leading edge is.
pub fn Gust.front(self, time: Int) -> Int { (time - @arrives_at).floor_div(gust_ms_per_mm) }

// The speed that the gust adds, which is greatest in its middle.
pub fn Gust.push(self, distance: Int, time: Int) -> Int {
  depth = @front(time) - distance
  if depth <= 0 or depth >= @length { return 0 }
  4 * @strength * depth * (@length - depth) / (@length * @length)
}

pub type Wind { pub readonly breeze: Int, pub readonly gusts: List<Gust> }
  // Even the night's first gust leaves time for a full warning.
  claim every gust in @gusts { gust.arrives_at >= warning_time }

pub fn Wind.new(seed: Int) -> Wind {
  var rng = random.new(seed)
  var wind = Wind { breeze: rng.between(110, 160), gusts: [] }
  var arrives_at = warning_time + rng.below(2_000)
  while arrives_at < calm_time {
    gust = Gust { arrives_at, length: rng.between(850, 1_250), strength: rng.between(180, 480) }
    wind.gusts.push(gust)
    arrives_at += rng.between(3_400, 5_200)
  }

  wind
}

// The speed of the air above the grass.
pub fn Wind.speed_at(self, distance: Int, time: Int) -> Int {
  @breeze + @gusts.sum(gust => gust.push(distance, time))
}

// The gusts for the page to draw.
pub fn Wind.in_sight(self, time: Int) -> List<Gust> {
  claim every gust in @gusts { result.has(gust) == (gust.arrives_at - time <= 4_000) }
  claim every gust in result { @gusts.has(gust) }

  @gusts.filter(gust => gust.front(time) >= -lookout_distance)
}

// Nobody is caught by a gust that they couldn't see. One that blows on the mushroom, or anywhere
// that a spore can be, has been in sight for all of the last four seconds of this same night.
pub proof fn no_gust_comes_unseen(wind: Wind, gust: Gust, distance: Size, time: Int, earlier: Int) {
  require wind.gusts.has(gust) and gust.push(distance, time) != 0
  require time - 4_000 <= earlier <= time
  claim earlier >= 0 and wind.in_sight(earlier).has(gust)
}

// Nothing but those gusts changes the wind. Wherever it's more than the breeze, it's blowing in a
// gust that has been in sight for four seconds.
pub proof fn no_wind_comes_unseen(wind: Wind, distance: Size, time: Int, earlier: Int) {
  require wind.speed_at(distance, time) != wind.breeze and time - 4_000 <= earlier <= time
  claim any gust in wind.in_sight(earlier) { 0 < gust.front(time) - distance < gust.length }
}

// So an empty map promises four seconds of plain breeze.
pub proof fn an_empty_map_means_calm(wind: Wind, distance: Size, time: Int, earlier: Int) {
  require wind.in_sight(earlier).is_empty() and earlier <= time <= earlier + 4_000
  claim wind.speed_at(distance, time) == wind.breeze
}
