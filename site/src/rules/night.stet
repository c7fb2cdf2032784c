// One mushroom's night. It sprouts, turns its water into stalk, opens, and sheds what's left.
import ./curves { ramp }
import ./flight { Site, Spore, fly, opening_time }
import ./meadow { Meadow }

// A night brings this many drops of water, and each one makes either some stalk or one spore.
pub const night_water = 100

pub type Drops = Int where 0 <= it <= night_water

// These are in milliseconds.
pub const sprouting_time = 1_500
pub const time_per_drop = 130

// These are in millimeters.
pub const sprout_height = 90
pub const height_per_drop = 3

pub fn height_after(drops: Drops) -> Int { sprout_height + drops * height_per_drop }

pub fn time_after(drops: Drops) -> Int { sprouting_time + drops * time_per_drop }

// The spores from a cap that opens once its stalk has had this much water.
pub fn shed(meadow: Meadow, site: Site, stalk_water: Drops) -> List<Spore> {
  claim result.size == night_water - stalk_water
  claim every spore in result { spore.place >= site.origin }

  var spores = List<Spore>()
  for index in 0..night_water - stalk_water {
    spores.push(fly(meadow, site, height_after(stalk_water), time_after(stalk_water), index))
  }

  spores
}

pub type Stage = sprouting | rising | drifting | settled

// `clock` is the milliseconds since dusk. Every flight is worked out as the cap starts to open,
// and the clock then plays them.
pub type Night {
  pub readonly site: Site,
  pub readonly clock: Int = 0,
  pub readonly stalk_water: Drops = 0,
  pub readonly is_open: Bool = false,
  pub readonly spores: List<Spore> = [],
}
  // Each drop goes to the stalk or to a spore, and never to both.
  claim if @is_open { @stalk_water + @spores.size == 100 } else { @spores.is_empty() }
  // No spore lands upwind.
  claim every spore in @spores { spore.place >= @site.origin }
  // Until the cap opens, the stalk drinks a drop every 130 ms, however the frames fall.
  claim if not @is_open { @stalk_water == max(@clock - 1_500, 0) / 130 }
  // No cap is open before its stalk has had time to grow, or shut once the water has gone.
  claim if @is_open {
    @clock >= 1_500 + 130 * @stalk_water
  } else {
    @clock >= 0 and @stalk_water < 100
  }
  // The stalk never gives water back, and once the cap is open nothing can be traded.
  claim every method { @stalk_water >= old @stalk_water }
  claim every method {
    if old @is_open { identical(self, Night { ..old self, clock: @clock }) }
  }
  // The wind stays as it was forecast.
  claim every method { identical(@site, old @site) and @clock >= old @clock }

pub fn Night.new(site: Site) -> Night { Night { site } }

pub fn Night.stage(self) -> Stage {
  // The claims about a press and about dawn are worded with these two stages.
  claim (result == :rising) == (not @is_open and @clock >= 1_500)
  spec is_fully_open = @is_open and @clock >= 1_500 + 130 * @stalk_water + 2_400
  claim (result == :settled)
    == (is_fully_open and every spore in @spores { spore.lands_at <= @clock })

  if not @is_open {
    return if @clock < sprouting_time { :sprouting } else { :rising }
  }

  is_over =
    @clock >= @last_drop_at() + opening_time and @spores.all(spore => spore.lands_at <= @clock)
  if is_over { :settled } else { :drifting }
}

pub fn Night.height(self) -> Int {
  claim result == 90 + 3 * @stalk_water

  height_after(@stalk_water)
}

// When the stalk had its latest drop, which is also when an open cap began to open.
pub fn Night.last_drop_at(self) -> Int { time_after(@stalk_water) }

// The time from a cap's starting to open until it's fully open and its last spore is down.
pub fn Night.time_to_dawn(self) -> Int {
  claim result >= 2_400
  claim every spore in @spores { spore.lands_at <= @last_drop_at() + result }

  last_landing = @spores.map(spore => spore.lands_at).max() else 0
  max(opening_time, last_landing - @last_drop_at())
}

// The water that the stalk hasn't had.
pub fn Night.spore_water(self) -> Int { night_water - @stalk_water }

// Lets time pass. A stalk that has drunk all the water stops, and its cap opens empty.
pub fn Night.advance(edit self, elapsed: Size) {
  claim @clock == old @clock + elapsed

  // The cap opens by itself only when the water has had time to run out.
  claim if not old @is_open { @is_open == (@stalk_water == 100) }
  claim if not old @is_open { @is_open == (@clock >= 1_500 + 130 * 100) }

  @clock += elapsed
  if @is_open { return }
  @stalk_water = ((@clock - sprouting_time) / time_per_drop).clamp(@stalk_water, night_water)
  @is_open = @stalk_water == night_water
}

// Opens the cap if the mushroom is rising, and otherwise does nothing.
pub fn Night.open(edit self, meadow: Meadow) {
  claim @clock == old @clock and @stalk_water == old @stalk_water
  claim if old @stage() == :rising { @is_open } else { identical(self, old self) }

  if @stage() != :rising { return }
  @spores = shed(meadow, @site, @stalk_water)
  @is_open = true
}

// Where every spore comes down, including those that are still in the air.
pub fn Night.places(self) -> List<Int> {
  // The journey's claims are worded with this list, so it mustn't drop or move a spore.
  claim result.size == @spores.size
  claim every i in 0..result.size { result[i] == @spores[i].place }

  @spores.map(spore => spore.place)
}

// Where spores have come down so far.
pub fn Night.landed(self) -> List<Int> {
  claim result.size == @spores.count(spore => spore.lands_at <= @clock)

  // At any moment, a place is listed once for each spore that's down on it.
  claim every place: Int {
    result.count(listed => listed == place)
      == @spores.count(spore => spore.lands_at <= @clock and spore.place == place)
  }

  // The night doesn't end with a spore in the air.
  claim if @stage() == :settled { result == @places() and result.size + @stalk_water == 100 }

  @spores.filter(spore => spore.lands_at <= @clock).map(spore => spore.place)
}

// How a mushroom stands at one moment, which is all that it takes to draw it.
pub data Pose { origin: Int, clock: Int, stalk_water: Drops, is_open: Bool }

pub fn Night.pose(self) -> Pose {
  Pose { origin: @site.origin, clock: @clock, stalk_water: @stalk_water, is_open: @is_open }
}

// How a mushroom that has opened stood at any time of its night.
pub fn Night.pose_at(self, clock: Int) -> Pose {
  stalk_water = ((clock - sprouting_time) / time_per_drop).clamp(0, @stalk_water)
  Pose { origin: @site.origin, clock, stalk_water, is_open: clock >= @last_drop_at() }
}

// This rises smoothly from 0 to 1 as the cap opens.
pub fn Pose.openness(self) -> F64 {
  open_for = if @is_open { @clock - time_after(@stalk_water) } else { 0 }
  ramp(F64(open_for), 0.0, F64(opening_time)).pow(0.7)
}
