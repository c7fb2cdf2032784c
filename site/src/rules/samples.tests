// Journeys that many tests start from. They're in meadow 8, unless a test gives another.
import ./journey { Journey, played }
import ./meadow { Meadow }
import ./night { Drops, time_after }

// These last all seven nights, and go 23.21 m.
pub const long_stalks: List<Drops> = [16, 76, 16, 52, 76, 28, 58]

// The same stalks, as the page shows them and as a link gives them.
pub const long_figures: List<Text> = long_stalks.map(drops => "{drops}")
pub const long_link = "/?meadow=8&rival=" + long_figures.join("-")

// A journey that has had these nights, and this many milliseconds of the next.
pub fn partway(stalks: [Drops], clock: Size, meadow: Meadow = Meadow(8)) -> Journey {
  var journey = played(meadow, stalks)
  journey.go_on()
  journey.advance(clock)
  journey
}

// The same, at the moment that tonight's stalk has had this much water.
pub fn rising_after(stalks: [Drops], drops: Drops, meadow: Meadow = Meadow(8)) -> Journey {
  partway(stalks, Size(time_after(drops)), meadow: meadow)
}
