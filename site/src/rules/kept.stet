// A journey as the browser keeps it. That's only the presses and the times, and bringing it back
// plays them again, so nothing can come back that the rules wouldn't have allowed.
import json { Json }
import ./journey { Journey }
import ./meadow { Meadow }
import ./night { Drops, Night, time_after }

pub data KeptNight { stalk_water: Drops, is_open: Bool, clock: Int }
KeptNight is Json

pub data KeptJourney { past: List<KeptNight>, tonight: KeptNight, is_on_ending: Bool }
pub KeptJourney is Json

fn KeptNight.of(night: Night) -> KeptNight {
  KeptNight { stalk_water: night.stalk_water, is_open: night.is_open, clock: night.clock }
}

pub fn KeptJourney.of(journey: Journey, is_on_ending: Bool) -> KeptJourney {
  past = journey.past.map(KeptNight.of)
  KeptJourney { past, tonight: KeptNight.of(journey.tonight), is_on_ending }
}

// Gives none if no player could have left this in that meadow.
pub fn KeptJourney.replay(self, meadow: Meadow) -> Journey? {
  // Every night comes back with its own stalk, cap and time, and none is added or left out.
  claim if result is some(journey) {
    identical(journey.meadow, meadow) and KeptJourney.of(journey, @is_on_ending) == self
  }

  claim if result is some(journey) and @is_on_ending { journey.is_over() }

  var journey = Journey(meadow)
  for night in @past {
    if not replay_night(edit journey, night) or not journey.can_go_on() { return none }
    journey.go_on()
  }

  if not replay_night(edit journey, @tonight) { return none }
  if @is_on_ending and not journey.is_over() { return none }
  journey
}

// Plays tonight from dusk, and returns whether it came out as it was kept.
fn replay_night(edit journey: Journey, night: KeptNight) -> Bool {
  if night.is_open {
    journey.advance(time_after(night.stalk_water))
    journey.open_cap()
  }

  if night.clock < journey.tonight.clock { return false }
  journey.advance(Size.of(night.clock - journey.tonight.clock) else return false)
  KeptNight.of(journey.tonight) == night
}
