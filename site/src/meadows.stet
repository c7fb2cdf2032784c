// Which meadow to cross, and the best that the player has done in each.
import json { Json }
import locale
import router
import storage
import time
import ./rules/meadow { MeadowNumber, meadow_count }

const first_day = time.Date { year: 2027, month: 1, day: 1 }

// The longest finished journey in each meadow, in millimeters, and the drops in its stalks. A best
// from before there were rivals has no stalks.
data Bests { distances: Map<Int, Int> = Map(), stalks: Map<Int, List<Int>> = Map() }
Bests is Json

live bests = storage.slot("bests", Bests {})

pub fn named() -> MeadowNumber? { MeadowNumber.of(try router.query("meadow")?.to_int()) }

// The address can name a meadow, and otherwise there's a new one each day.
pub fn requested() -> MeadowNumber {
  if named() is some(number) { return number }

  today = locale.local_date(Clock.now()) else first_day
  days = today.day_number() - first_day.day_number()
  1 + days.floor_mod(meadow_count)
}

// Picks a different meadow.
pub fn move_on(from: MeadowNumber) -> MeadowNumber {
  1 + (from + Random.below(meadow_count - 1)) % meadow_count
}

// This leaves out any challenger, since the kept journey has its rival from then on.
pub fn put_in_address(number: MeadowNumber) { router.replace("?meadow={number}") }

pub fn best(number: MeadowNumber) -> Int? { @bests.value.distances.get(number) }

pub fn best_stalks(number: MeadowNumber) -> List<Int>? { @bests.value.stalks.get(number) }

pub fn record(number: MeadowNumber, distance: Int, take stalks: List<Int>) {
  @bests.change(it => if distance > (it.distances.get(number) else 0) {
    it.distances[number] = distance
    it.stalks[number] = stalks
  })
}
