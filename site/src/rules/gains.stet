// What each night adds to the distance, as the page shows it.
import ./journey { Journey, heir_of }
import ./meadow { Meadow }
import ./night { Night }

// Every distance is shown to the nearest centimeter.
pub fn centimeters(millimeters: Int) -> Int {
  claim if millimeters >= 0 { -5 <= millimeters - 10 * result < 5 }

  (millimeters + 5) / 10
}

// The millimeters to show for a move: the total that's shown after it, less the one before it.
pub fn gain(from: Int, to: Int) -> Int {
  claim if 0 <= from <= to { centimeters(result) == centimeters(to) - centimeters(from) }

  10 * (centimeters(to) - centimeters(from))
}

// A night's gain so far, or none if no spore has taken root.
pub fn gain_of(meadow: Meadow, night: Night) -> Int? {
  claim result == heir_of(meadow, night).map(heir => gain(night.site.origin, heir))

  gain(night.site.origin, try heir_of(meadow, night))
}

spec fn shown_for(meadow: Meadow, night: Night) -> Int {
  centimeters(gain_of(meadow, night) else 0)
}

// At any moment, the figures for the nights add up to the figure for the journey.
pub proof fn the_nights_add_up(journey: Journey) {
  claim journey.nights().sum(night => shown_for(journey.meadow, night))
    == centimeters(journey.distance())

  earlier_nights_add_up(journey, journey.past.size)
}

// The nights before any mushroom add up to its place.
proof fn earlier_nights_add_up(journey: Journey, count: Size) {
  require count <= journey.past.size

  spec origin = journey.nights()[count].site.origin
  claim origin >= 0
  claim journey.past[..count].sum(night => shown_for(journey.meadow, night)) == centimeters(origin)

  if count == 0 { return }
  earlier_nights_add_up(journey, count - 1)
  prove heir_of(journey.meadow, journey.past[count - 1]) == origin
}
