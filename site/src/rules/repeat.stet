// Repeat, which makes tonight's press for the player, at the mark of their best.
import ./journey { Journey }
import ./night { Drops, night_water, time_after }
import ./rival { Rival }

// The drops that Repeat would open at, if it can be used.
pub fn repeat_mark(rival: Rival, player: Journey) -> Drops? {
  spec marks = rival.line.stalks()
  claim (result is not none)
    == (rival.kind == :best
      and player.past.size < marks.size
      and not player.tonight.is_open
      and player.tonight.stalk_water <= marks[player.past.size] < 100)
  claim if result is some(drops) { drops == marks[player.past.size] }

  if rival.kind != :best or player.tonight.is_open { return none }
  mark = try rival.mark(player)
  if player.tonight.stalk_water <= mark < night_water { mark } else { none }
}

// Lets time pass, and presses at the moment that the stalk reaches the mark. That may be partway
// through, since a slow frame is longer than a drop.
pub fn advance_repeating(edit player: Journey, mark: Drops, elapsed: Size) {
  proved require not player.tonight.is_open and player.tonight.stalk_water <= mark < night_water

  // The night keeps its usual pace.
  claim player.tonight.clock == old player.tonight.clock + elapsed
  claim identical(player.meadow, old player.meadow) and identical(player.past, old player.past)
  claim player.tonight.is_open == (player.tonight.clock >= 1_500 + 130 * mark)
  claim if player.tonight.is_open { player.tonight.stalk_water == mark }

  // The journey is then exactly that of a player who pressed by hand at any moment of that drop.
  claim every pressed: Journey {
    if player.tonight.is_open and has_pressed_at(pressed, mark, player) {
      identical(player, pressed)
    }
  }

  // However long the frame, the mark isn't overshot, and the cap never opens empty.
  claim player.tonight.stalk_water <= mark
  claim if player.tonight.is_open { not player.tonight.spores.is_empty() }

  until_mark = max(time_after(mark) - player.tonight.clock, 0)
  if elapsed < until_mark { return player.advance(elapsed) }

  player.advance(until_mark)
  player.open_cap()
  player.advance(elapsed - until_mark)
}

// Whether it has had the other's earlier nights, and is as far into tonight, with its cap open.
spec fn has_pressed_at(journey: Journey, drops: Drops, other: Journey) -> Bool {
  identical(journey.meadow, other.meadow)
    and identical(journey.past, other.past)
    and journey.tonight.clock == other.tonight.clock
    and journey.tonight.is_open
    and journey.tonight.stalk_water == drops
}
