// A line of mushrooms across a meadow, one each night.
import ./census { farthest_on_damp, is_farthest_on_damp }
import ./flight { Site, Spore }
import ./meadow { Meadow }
import ./night { Drops, Night, shed, time_after }
import ./wind { Wind }

pub const most_nights = 7

pub type Journey {
  pub readonly meadow: Meadow,
  pub readonly past: List<Night>,
  pub readonly tonight: Night,
}
  claim @past.size < most_nights
  // The first mushroom stands at 0, so a place is also a distance from the start.
  claim (if @past.is_empty() { @tonight.site.origin } else { @past[0].site.origin }) == 0
  // Every mushroom after the first grew from its parent's farthest spore on damp soil.
  claim every i in 1..@past.size { is_heir(@meadow, @past[i - 1], @past[i].site.origin) }
  claim if @past.last() is some(parent) { is_heir(@meadow, parent, @tonight.site.origin) }
  // So no earlier spore is on damp soil beyond tonight's mushroom.
  claim every night in @past {
    every spore in night.spores {
      @meadow.ground_at(spore.place) != :damp or spore.place <= @tonight.site.origin
    }
  }
  // No night is left with a spore in the air.
  claim every night in @past { night.stage() == :settled }
  // The meadow and the presses decide every wind and every spore, so a journey can be played again.
  claim every i, night in @past {
    has_its_wind(@meadow, i, night) and has_its_spores(@meadow, night)
  }
  claim has_its_wind(@meadow, @past.size, @tonight) and has_its_spores(@meadow, @tonight)
  // Nothing changes the meadow or an earlier night, or takes back a distance that has been won.
  claim every method { identical(@meadow, old @meadow) }
  claim every method {
    identical(@past, old @past) or identical(@past, old @past + [old @tonight])
  }
  claim every method { @distance() >= old @distance() }
  // Nor can a night be swapped for another, to get its water back or to change its wind.
  claim every method {
    if @past.size == old @past.size { is_same_night(old @tonight, @tonight) }
  }

spec fn is_same_night(earlier: Night, later: Night) -> Bool {
  identical(later.site, earlier.site)
    and later.stalk_water >= earlier.stalk_water
    and (not earlier.is_open or (later.is_open and identical(later.spores, earlier.spores)))
}

spec fn has_its_wind(meadow: Meadow, nights_before: Int, night: Night) -> Bool {
  identical(night.site, dusk(meadow, nights_before, night.site.origin).site)
}

pub spec fn has_its_spores(meadow: Meadow, night: Night) -> Bool {
  not night.is_open or identical(night.spores, shed(meadow, night.site, night.stalk_water))
}

pub spec fn is_at_dusk(night: Night) -> Bool {
  night.clock == 0 and night.stalk_water == 0 and not night.is_open
}

spec fn is_heir(meadow: Meadow, parent: Night, place: Int) -> Bool {
  is_farthest_on_damp(meadow, parent.places(), place)
}

pub fn Journey.new(meadow: Meadow) -> Journey {
  claim identical(result.meadow, meadow) and result.past.is_empty() and is_at_dusk(result.tonight)

  Journey { meadow, past: [], tonight: dusk(meadow, 0, 0) }
}

// A meadow has the same weather for everyone who crosses it.
fn dusk(meadow: Meadow, nights_before: Int, origin: Int) -> Night {
  seed = meadow.number * 100 + nights_before * 10
  Night(Site { origin, wind: Wind(seed), seed })
}

pub fn Journey.advance(edit self, elapsed: Size) {
  claim @past.size == old @past.size and @tonight.clock == old @tonight.clock + elapsed

  // Only the player opens a cap that has any water left.
  claim identical(@tonight.spores, old @tonight.spores)

  @tonight.advance(elapsed)
}

pub fn Journey.open_cap(edit self) {
  claim @past.size == old @past.size and @tonight.clock == old @tonight.clock

  // A press on a rising mushroom is never lost, and turns all the water that's left into spores.
  claim if old @tonight.stage() == :rising {
    @tonight.spores.size == 100 - old @tonight.stalk_water
  } else {
    identical(self, old self)
  }

  @tonight.open(@meadow)
}

// Plays tonight from dusk to dawn, with a press once the stalk has had this much water.
pub fn Journey.play_night(edit self, stalk_water: Drops) {
  proved require is_at_dusk(@tonight)
  claim identical(@past, old @past)
  claim @tonight.stalk_water == stalk_water and @tonight.stage() == :settled

  @advance(Size(time_after(stalk_water)))
  @open_cap()
  @advance(Size(@tonight.time_to_dawn()))
}

// Where the next mushroom would grow, going by the spores of this night that have landed so far.
pub fn heir_of(meadow: Meadow, night: Night) -> Int? {
  claim is_farthest_rooted(meadow, night, result)

  farthest_on_damp(meadow, night.landed())
}

spec fn has_rooted(meadow: Meadow, night: Night, spore: Spore) -> Bool {
  spore.lands_at <= night.clock and meadow.ground_at(spore.place) == :damp
}

// Whether `farthest` is the place of the farthest spore that has rooted, or none if none has.
spec fn is_farthest_rooted(meadow: Meadow, night: Night, farthest: Int?) -> Bool {
  place = farthest else return every spore in night.spores { not has_rooted(meadow, night, spore) }
  (any spore in night.spores { has_rooted(meadow, night, spore) and spore.place == place })
    and every spore in night.spores { not has_rooted(meadow, night, spore) or spore.place <= place }
}

pub fn Journey.heir(self) -> Int? {
  claim is_farthest_rooted(@meadow, @tonight, result)

  heir_of(@meadow, @tonight)
}

// How far the line has got, in millimeters. This is the score.
pub fn Journey.distance(self) -> Int {
  claim if has_heir(@meadow, @tonight) {
    is_farthest_rooted(@meadow, @tonight, result)
  } else {
    result == @tonight.site.origin
  }

  @heir() else @tonight.site.origin
}

// Nobody is short-changed: no spore of any night has rooted beyond the score.
pub proof fn no_spore_beats_the_score(journey: Journey, index: Size, spore: Spore) {
  require index < journey.nights().size and journey.nights()[index].spores.has(spore)
  require has_rooted(journey.meadow, journey.nights()[index], spore)
  claim spore.place <= journey.distance()
}

pub fn Journey.night_number(self) -> Int { @past.size + 1 }

pub fn Journey.nights(self) -> List<Night> {
  claim identical(result, @past + [@tonight])

  @past + [@tonight]
}

// The night that has this many before it, if it has begun.
pub fn Journey.night_at(self, index: Int) -> read Night? {
  if index == @past.size { @tonight } else { @past.get(index) }
}

// The drops in each night's stalk, which are all that the player chose.
pub fn Journey.stalks(self) -> List<Int> {
  claim result.size == @past.size + 1
  claim every i, night in @nights() { result[i] == night.stalk_water }

  @past.map(night => Int(night.stalk_water)) + [Int(@tonight.stalk_water)]
}

// Where the spores of all the nights have come down.
pub fn Journey.landed(self) -> List<Int> {
  claim result == @past.flat_map(night => night.places()) + @tonight.landed()

  // At dawn, there's a spore on the ground for every drop that no stalk has had.
  claim if @tonight.stage() == :settled {
    result.size == @nights().sum(night => 100 - night.stalk_water)
  }

  @nights().flat_map(night => night.landed())
}

spec fn has_heir(meadow: Meadow, night: Night) -> Bool {
  any spore in night.spores { has_rooted(meadow, night, spore) }
}

pub fn Journey.can_go_on(self) -> Bool {
  claim result == (@tonight.stage() == :settled and @past.size < 6 and has_heir(@meadow, @tonight))

  @tonight.stage() == :settled and @heir() is not none and @night_number() < most_nights
}

pub fn Journey.is_over(self) -> Bool {
  claim result
    == (@tonight.stage() == :settled and (@past.size == 6 or not has_heir(@meadow, @tonight)))

  // A journey never ends early while any spore has found damp soil, or is on its way to some.
  claim if result and @past.size < 6 {
    every place in @tonight.places() { @meadow.ground_at(place) != :damp }
  }

  @tonight.stage() == :settled and not @can_go_on()
}

// Starts the next night, if there is one yet.
pub fn Journey.go_on(edit self) {
  claim if old @can_go_on() { @past.size == old @past.size + 1 } else { identical(self, old self) }
  claim if old @can_go_on() {
    identical(@past.last(), some(old @tonight)) and is_at_dusk(@tonight)
  }

  if not @can_go_on() { return }
  origin = @heir() else panic("a journey that can go on has an heir")
  next = dusk(@meadow, @night_number(), origin)
  @past.push(replace(edit @tonight, next))
}

// Two journeys in one meadow that have had the same stalks shed the same spores, with the same
// heir.
pub proof fn same_presses_same_night(one: Journey, other: Journey, index: Size) {
  require identical(one.meadow, other.meadow)
    and index <= one.past.size
    and index <= other.past.size
  require every i in 0..=index { one.nights()[i].stalk_water == other.nights()[i].stalk_water }
  require one.nights()[index].stage() == :settled and other.nights()[index].stage() == :settled
  claim identical(one.nights()[index].site, other.nights()[index].site)
  claim heir_of(one.meadow, one.nights()[index]) == heir_of(other.meadow, other.nights()[index])

  if index > 0 { same_presses_same_night(one, other, index - 1) }
  prove one.nights()[index].site.origin == other.nights()[index].site.origin
  prove identical(one.nights()[index].spores, other.nights()[index].spores)
}
