import ./journey { played }
import ./meadow { Meadow, MeadowNumber }
import ./rival { RivalKind }
import ./samples { long_stalks, partway }

fn rival_of(kind: RivalKind, stalks: [Int]) -> Rival {
  Rival.of(kind, Meadow(8), stalks) else panic("that's a finished journey")
}

test "the best's mark can be repeated from dusk to its last millisecond, unless the cap is open" {
  best = rival_of(:best, long_stalks)
  expect repeat_mark(best, partway([], 0)) == 16 and repeat_mark(best, partway([20], 0)) == 76
  expect repeat_mark(best, partway([], 1_500 + 17 * 130 - 1)) == 16
  expect repeat_mark(best, partway([], 1_500 + 17 * 130)) is none

  var opened = partway([], 1_500 + 10 * 130)
  opened.open_cap()
  expect repeat_mark(best, opened) is none
}

test "there's nothing to repeat for a mark of 100, a line that has ended or another rival" {
  best = rival_of(:best, [16, 100])
  expect repeat_mark(best, partway([], 0)) == 16
  expect repeat_mark(best, partway([16], 0)) is none
    and repeat_mark(best, partway([16, 76], 0)) is none
  for rival in [rival_of(:challenger, [16, 100]), Rival.wild(Meadow(8))] {
    expect repeat_mark(rival, partway([], 0)) is none
    expect repeat_mark(rival, partway([], Size(time_after(rival.line.nights()[0].stalk_water))))
      is none
  }
}

test "however the frames fall, a repeated night is that of a press at any moment of the mark" (
  number: MeadowNumber,
  drops: Drops,
  lateness: u8,
  frames: List<u8>,
) {
  mark = drops % 100
  var repeated = Journey(Meadow(number)), pressed = Journey(Meadow(number))
  for frame in frames.map(frame => Size(frame)) + [40_000] {
    if repeated.tonight.is_open {
      repeated.advance(frame)
    } else {
      advance_repeating(edit repeated, mark, frame)
    }
  }

  pressed.advance(1_500 + 130 * mark + lateness % 130)
  pressed.open_cap()
  pressed.advance(40_000 + frames.sum(frame => Int(frame)) - pressed.tonight.clock)
  expect repeated == pressed
}

test "a mark of 0 opens as the sprouting ends" {
  var journey = partway([], 0)
  advance_repeating(edit journey, 0, 1_499)
  expect journey.tonight.stage() == :sprouting
  advance_repeating(edit journey, 0, 1)
  expect journey.tonight.spores.size == 100
}

test "a mark of 99 leaves a spore, even from its last millisecond and in the longest frame" {
  var journey = partway([], each(14_369, 14_370, 14_499))
  advance_repeating(edit journey, 99, 250)
  expect journey.tonight.stalk_water == 99 and journey.tonight.spores.size == 1
}
