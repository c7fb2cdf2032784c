// Which meadow to cross, and the best that the player has done in each.
import browser
import json { Json }
import locale
import router
import storage
import time
import ./rules/meadow { Meadow, MeadowNumber, meadow_count }
import ./rules/rival { Rival }

const first_day = time.Date { year: 2027, month: 1, day: 1 }

// The longest finished journey in each meadow, in millimeters, and the drops in its stalks. A best
// from before there were rivals has no stalks.
data Bests { distances: Map<Int, Int> = Map(), stalks: Map<Int, List<Int>> = Map() }
Bests is Json

live bests = storage.slot("bests", Bests {})

// The address can name a meadow, and otherwise there's a new one each day.
pub fn requested() -> MeadowNumber {
  if router.query("meadow")?.to_int() is some(number) and 1 <= number <= meadow_count {
    return number
  }

  today = locale.local_date(Clock.now()) else first_day
  days = today.day_number() - first_day.day_number()
  1 + days.floor_mod(meadow_count)
}

// Picks a different meadow.
pub fn move_on(from: MeadowNumber) -> MeadowNumber {
  1 + (from + Random.below(meadow_count - 1)) % meadow_count
}

pub fn put_in_address(number: MeadowNumber) { router.replace("?meadow={number}") }

pub fn link(number: MeadowNumber) -> Text {
  "{window.location.origin}{window.location.pathname}?meadow={number}"
}

pub fn best(number: MeadowNumber) -> Int? { @bests.value.distances.get(number) }

// Who to race when there's no challenger.
pub fn usual_rival(meadow: Meadow) -> Rival { best_as_rival(meadow) else Rival.wild(meadow) }

fn best_as_rival(meadow: Meadow) -> Rival? {
  rival = try Rival.of(:best, meadow, try @bests.value.stalks.get(meadow.number))
  if rival.distance() == best(meadow.number) { rival } else { none }
}

pub fn record(number: MeadowNumber, distance: Int, take stalks: List<Int>) {
  @bests.change(it => if distance > (it.distances.get(number) else 0) {
    it.distances[number] = distance
    it.stalks[number] = stalks
  })
}
