// Which meadow to cross, and the best that the player has done in each.
import browser
import json { Json }
import locale
import router
import storage
import time
import ./rules/journey { Journey }
import ./rules/meadow { Meadow, MeadowNumber, meadow_count }
import ./rules/rival { Rival, challenge_text, read_challenge }

const first_day = time.Date { year: 2027, month: 1, day: 1 }

// The longest finished journey in each meadow, in millimeters, and the drops in its stalks. A best
// from before there were rivals has no stalks.
data Bests { distances: Map<Int, Int> = Map(), stalks: Map<Int, List<Int>> = Map() }
Bests is Json

live bests = storage.slot("bests", Bests {})

fn named() -> MeadowNumber? { MeadowNumber.of(try router.query("meadow")?.to_int()) }

// The address can name a meadow, and otherwise there's a new one each day.
pub fn requested() -> MeadowNumber {
  if named() is some(number) { return number }

  today = locale.local_date(Clock.now()) else first_day
  days = today.day_number() - first_day.day_number()
  1 + days.floor_mod(meadow_count)
}

pub fn has_challenge() -> Bool { router.query("rival") is not none }

// Gives none unless the address names this meadow, and exactly one finished journey in it.
fn challenger(meadow: Meadow) -> Rival? {
  if named() != meadow.number { return none }
  [text] = URLSearchParams(window.location.search).get_all("rival") else return none
  read_challenge(meadow, text)
}

// Picks a different meadow.
pub fn move_on(from: MeadowNumber) -> MeadowNumber {
  1 + (from + Random.below(meadow_count - 1)) % meadow_count
}

// This leaves out any challenger, since the kept journey has its rival from then on.
pub fn put_in_address(number: MeadowNumber) { router.replace("?meadow={number}") }

pub fn link(journey: Journey) -> Text {
  query = "?meadow={journey.meadow.number}&rival={challenge_text(journey)}"
  "{window.location.origin}{window.location.pathname}{query}"
}

pub fn best(number: MeadowNumber) -> Int? { @bests.value.distances.get(number) }

// Who the title screen offers to race.
pub fn first_rival(meadow: Meadow) -> Rival { challenger(meadow) else usual_rival(meadow) }

// Who to race when there's no challenger.
pub fn usual_rival(meadow: Meadow) -> Rival { best_as_rival(meadow) else Rival.wild(meadow) }

fn best_as_rival(meadow: Meadow) -> Rival? {
  rival = try Rival.of(:best, meadow, try @bests.value.stalks.get(meadow.number))
  if rival.distance() == best(meadow.number) { rival } else { none }
}

pub fn record(number: MeadowNumber, distance: Int, take stalks: List<Int>) {
  @bests.change(it => if distance > (it.distances.get(number) else 0) {
    it.distances[number] = distance
    it.stalks[number] = stalks
  })
}
