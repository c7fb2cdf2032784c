// A journey as the browser keeps it. That's only the presses and the times, and bringing it back
// plays them again, so nothing can come back that the rules wouldn't have allowed.
import json { Json }
import ./journey { Journey, has_its_spores, is_at_dusk }
import ./meadow { Meadow }
import ./night { Drops, Night, time_after }
import ./rival { Rival }

pub data KeptNight { stalk_water: Drops, is_open: Bool, clock: Int }
KeptNight is Json

// The lists have the drops in each night's stalk.
pub type KeptRival = wild | best(List<Int>) | challenger(List<Int>)
KeptRival is Json

// A journey that was kept before there were rivals races the wild parasol. `is_repeating` is
// whether Repeat has been used, and has yet to open tonight's cap.
pub data KeptJourney {
  past: List<KeptNight>,
  tonight: KeptNight,
  is_on_ending: Bool,
  rival: KeptRival = :wild,
  is_repeating: Bool = false,
}

pub KeptJourney is Json

fn KeptNight.of(night: Night) -> KeptNight {
  KeptNight { stalk_water: night.stalk_water, is_open: night.is_open, clock: night.clock }
}

pub fn KeptRival.of(rival: Rival) -> KeptRival {
  match rival.kind {
    :wild => :wild
    :best => :best(rival.line.stalks())
    :challenger => :challenger(rival.line.stalks())
  }
}

pub fn KeptRival.replay(self, meadow: Meadow) -> Rival? {
  // It comes back as the rival that was kept, and a rival that was kept always comes back.
  claim if result is some(rival) {
    identical(rival.line.meadow, meadow) and KeptRival.of(rival) == self
  }

  claim every left: Rival {
    if identical(left.line.meadow, meadow) and KeptRival.of(left) == self { result is not none }
  }

  match self {
    :wild => Rival.wild(meadow)
    :best(stalks) => Rival.of(:best, meadow, stalks)
    :challenger(stalks) => Rival.of(:challenger, meadow, stalks)
  }
}

pub fn KeptJourney.of(
  journey: Journey,
  is_on_ending: Bool,
  rival: KeptRival,
  is_repeating: Bool = false,
) -> KeptJourney {
  claim result.past.size == journey.past.size
  claim every i, night in journey.past { result.past[i] == KeptNight.of(night) }

  past = journey.past.map(KeptNight.of)
  KeptJourney { past, tonight: KeptNight.of(journey.tonight), is_on_ending, rival, is_repeating }
}

// Gives none if no player could have left this in that meadow.
pub fn KeptJourney.replay(self, meadow: Meadow) -> Journey? {
  // Every night comes back with its own stalk, cap and time, and none is added or left out.
  claim if result is some(journey) {
    identical(journey.meadow, meadow)
      and KeptJourney.of(journey, @is_on_ending, @rival, is_repeating: @is_repeating) == self
  }

  claim if result is some(journey) and @is_on_ending { journey.is_over() }

  // Any journey that was kept comes back exactly as it was, with every gust and spore.
  claim every left: Journey {
    if was_kept(left, meadow, self) { identical(result, some(left)) }
  }

  var journey = Journey(meadow)
  for i, night in @past {
    invariant identical(journey.meadow, meadow) and is_at_dusk(journey.tonight)
    invariant journey.past.size == i
    invariant every k in 0..i { KeptNight.of(journey.past[k]) == @past[k] }
    invariant every left: Journey {
      if was_kept(left, meadow, self) {
        identical(journey.past, left.past[..i])
          and identical(journey.tonight.site, left.nights()[i].site)
      }
    }

    is_as_kept = replay_night(edit journey, night)
    prove every left: Journey {
      if was_kept(left, meadow, self) { identical(journey.tonight, left.past[i]) }
    }

    prove every left: Journey {
      if was_kept(left, meadow, self) {
        journey.can_go_on() and journey.heir() == left.nights()[i + 1].site.origin
      }
    } by {
      if was_kept(left, meadow, self) { same_dawn_same_heir(journey, left) }
    }

    if not is_as_kept or not journey.can_go_on() { return none }
    journey.go_on()
  }

  if not replay_night(edit journey, @tonight) { return none }
  if @is_on_ending and not journey.is_over() { return none }
  journey
}

// No night's clock gets near the largest Size, which is two million years.
spec fn was_kept(journey: Journey, meadow: Meadow, kept: KeptJourney) -> Bool {
  identical(journey.meadow, meadow)
    and KeptJourney.of(journey, kept.is_on_ending, kept.rival, is_repeating: kept.is_repeating)
      == kept
    and (journey.is_over() or not kept.is_on_ending)
    and every night in journey.nights() { night.clock <= 1 << 56 }
}

// A journey that's at one of another's earlier dawns can go on, and to the same place.
proof fn same_dawn_same_heir(journey: Journey, left: Journey) {
  require identical(journey.meadow, left.meadow) and journey.past.size < left.past.size
  require identical(journey.tonight, left.past[journey.past.size])
  claim journey.can_go_on() and journey.heir() == left.nights()[journey.past.size + 1].site.origin
}

// Plays tonight from dusk, and returns whether it came out as it was kept.
fn replay_night(edit journey: Journey, night: KeptNight) -> Bool {
  proved require is_at_dusk(journey.tonight)
  claim identical(journey.meadow, old journey.meadow) and identical(journey.past, old journey.past)
  claim result == (KeptNight.of(journey.tonight) == night)
  claim every left: Night {
    if KeptNight.of(left) == night
        and left.clock <= 1 << 56
        and identical(left.site, old journey.tonight.site)
        and has_its_spores(journey.meadow, left) {
      identical(journey.tonight, left)
    }
  }

  if night.is_open {
    journey.advance(time_after(night.stalk_water))
    journey.open_cap()
  }

  if night.clock < journey.tonight.clock { return false }
  journey.advance(Size.of(night.clock - journey.tonight.clock) else return false)
  KeptNight.of(journey.tonight) == night
}
