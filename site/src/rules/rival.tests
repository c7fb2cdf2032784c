import ./journey { played }
import ./meadow { MeadowNumber }
import ./night { time_after }
import ./samples { long_stalks }

fn challenger(stalks: [Int]) -> Rival? { Rival.of(:challenger, Meadow(8), stalks) }

test "only the stalks of exactly one finished journey make a rival" {
  expect challenger(long_stalks)?.distance() == 23_206
  expect challenger([16, 100])?.distance() == 4_034 and challenger([22, 100])?.distance() == 4_026
  expect challenger([100])?.distance() == 0
  stalks: List<Int> = each([], [16, 76], [16, 100, 20], [16, 101], [-1, 100], long_stalks + [20])
  expect challenger(stalks) is none
}

test "a rival is level at every dawn with a player who makes its presses, and moves only then" (
  number: MeadowNumber,
  choices: List<Drops>,
) {
  (meadow, stalks) = (Meadow(number), choices + [100])
  finished = played(meadow, stalks)
  rival = read_challenge(meadow, challenge_text(finished)) else panic("a finished journey races")
  expect rival.distance() == finished.distance()
  for nights in 1..=finished.night_number() {
    var player = played(meadow, stalks[..nights])
    at_dawn = player.distance()
    expect rival.total(player) == at_dawn
    player.go_on()
    player.advance(14_000)
    expect rival.total(player) == at_dawn
  }
}

test "the wild parasol goes as far as a player who always opens at 60 drops" (
  number: MeadowNumber,
) {
  (wild, player) = (Rival.wild(Meadow(number)), played(Meadow(number), [60; 7]))
  expect wild.line.stalks() == player.stalks() and wild.distance() == player.distance()
}

test "a rival whose line has ended stays at its distance" {
  rival = challenger([16, 100]) else panic("that's a finished journey")
  expect rival.total(Journey(Meadow(8))) == 0
  stalks: List<Drops> = each([16], [16, 76], [16, 76, 16], [16, 76, 16, 52])
  expect rival.total(played(Meadow(8), stalks)) == 4_034
}

test "a lead is the difference between the totals as they're shown" {
  expect lead(4_034, 4_026) == 0 and lead(4_035, 4_034) == 10 and lead(4_034, 4_035) == -10
}

test "a rival's mushroom stands as that of a player who makes its press" (
  number: MeadowNumber,
  drops: Drops,
  time: u16,
) {
  meadow = Meadow(number)
  stalks = played(meadow, [drops, 100]).stalks()
  rival = Rival.of(:challenger, meadow, stalks) else panic("a finished journey races")
  (clock, pressed_at) = (time % 15_000, u16(time_after(drops)))
  var player = Journey(meadow)
  player.advance(min(clock, pressed_at))
  if clock >= pressed_at {
    player.open_cap()
    player.advance(clock - pressed_at)
  }

  if player.tonight.stage() != :settled { expect rival.pose(player) == player.tonight.pose() }
  expect rival.mark(player) == (if player.tonight.is_open { some(drops) } else { none })
}

test "a dawn that comes before the rival has opened finds its night complete" {
  rival = challenger([100]) else panic("that's a finished journey")
  var player = Journey(Meadow(8))
  player.play_night(0)
  expect player.tonight.clock < time_after(100) and rival.mark(player) == 100
  expect rival.pose(player)?.stalk_water == 100 and rival.pose(player)?.openness() == 1.0

  player.go_on()
  expect rival.pose(player) is none and rival.mark(player) is none and rival.grown(7).size == 1
}

test "a challenge has only figures, with a dash between each two" {
  expect read_challenge(Meadow(8), "16-100")?.distance() == 4_034
  text =
    each("", "-", "16--100", "16-100-", "-16-100", "+16-100", "16- 100", "16.0-100", "9".repeat(30))
  expect read_challenge(Meadow(8), text) is none
}

test "a challenger stays until a journey finishes ahead of it, as the totals are shown" {
  rival = challenger([22, 100]) else panic("that's a finished journey")
  expect rival.stays_after(played(Meadow(8), [50, 100]))
    and rival.stays_after(played(Meadow(8), [16, 100]))
  expect rival.stays_after(played(Meadow(8), [20]))
    and not rival.stays_after(played(Meadow(8), [20, 100]))
  expect not Rival.wild(Meadow(8)).stays_after(played(Meadow(8), [100]))
}
