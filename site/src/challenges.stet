// Links that bring a journey to race, such as `?meadow=8&rival=16-40-100`.
import browser
import router
import ./meadows
import ./rules/journey { Journey }
import ./rules/meadow { Meadow }
import ./rules/rival { Rival, challenge_text, read_challenge }

pub fn is_in_address() -> Bool { router.query("rival") is not none }

// Gives none unless the address names this meadow, and exactly one finished journey in it.
pub fn challenger(meadow: Meadow) -> Rival? {
  if meadows.named() != meadow.number { return none }
  [text] = URLSearchParams(window.location.search).get_all("rival") else return none
  read_challenge(meadow, text)
}

pub fn link(journey: Journey) -> Text {
  query = "?meadow={journey.meadow.number}&rival={challenge_text(journey)}"
  "{window.location.origin}{window.location.pathname}{query}"
}
