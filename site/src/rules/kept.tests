import json
import ./journey { played }
import ./meadow { MeadowNumber }

type Step = wait(u16) | frame(u8) | press

fn through_text(kept: KeptJourney, meadow: Meadow) -> Journey? {
  (try json.try_decode<KeptJourney>(json.encode(kept))).replay(meadow)
}

test "a journey comes back just as it was, whenever it's left" (
  number: MeadowNumber,
  earlier: List<Drops>,
  steps: List<Step>,
) {
  var journey = played(Meadow(number), earlier.first_items(6))
  for step in steps.first_items(8) {
    match step {
      :wait(time) => journey.advance(time % 15_000)
      :frame(time) => journey.advance(time)
      :press => if journey.can_go_on() { journey.go_on() } else { journey.open_cap() }
    }

    expect through_text(KeptJourney.of(journey, journey.is_over(), :wild), journey.meadow)
      == journey
  }
}

test "a night comes back from either side of each moment at which it changes" {
  var journey = Journey(Meadow(8))
  journey.advance(each(0, 1_499, 1_500, 1_629, 1_630, 14_499, 14_500, 16_899, 16_900))
  if each(false, true) { journey.open_cap() }
  expect through_text(KeptJourney.of(journey, false, :wild), journey.meadow) == journey
}

fn opened(stalk_water: Drops, clock: Int = 40_000) -> KeptNight {
  KeptNight { stalk_water, is_open: true, clock }
}

fn shut(stalk_water: Drops, clock: Int) -> KeptNight {
  KeptNight { stalk_water, is_open: false, clock }
}

fn comes_back(past: List<KeptNight>, tonight: KeptNight, is_on_ending: Bool = false) -> Bool {
  KeptJourney { past, tonight, is_on_ending }.replay(Meadow(8)) is not none
}

test "there's no eighth night" {
  six = [opened(16), opened(76), opened(16), opened(52), opened(76), opened(28)]
  expect comes_back(six, opened(58)) and not comes_back(six + [opened(58)], shut(0, 0))
}

test "no night follows one that had no heir, or hadn't ended" {
  expect comes_back([opened(16)], shut(0, 0))
  for earlier in [opened(100), opened(16, clock: 4_000), shut(16, 3_580)] {
    expect not comes_back([earlier], shut(0, 0))
  }
}

test "a stalk has had just the water that there was time for" {
  expect comes_back([], opened(16, clock: 3_580)) and not comes_back([], opened(16, clock: 3_579))
  expect comes_back([], shut(16, 3_709)) and not comes_back([], shut(16, 3_710))
  expect not comes_back([], shut(100, 14_500)) and not comes_back([], shut(0, -1))
}

test "only a journey that's over has an ending" {
  expect comes_back([opened(16)], opened(100), is_on_ending: true)
  expect not comes_back([opened(16)], opened(40), is_on_ending: true)
}

test "whatever is kept, it's refused or comes back as it says" (kept: KeptJourney) {
  if kept.replay(Meadow(8)) is some(journey) {
    expect KeptJourney.of(journey, kept.is_on_ending, kept.rival, is_repeating: kept.is_repeating)
      == kept
  }
}

test "a dawn comes back at once, however long it was watched" {
  expect comes_back([], opened(16, clock: 1_000_000_000_000))
  expect not comes_back([], opened(16, clock: each(Int.min_value(), Int.max_value())))
}
