// Keeps the latest journey in each meadow in the browser.
import json
import storage
import ./game
import ./rules/journey { Journey }
import ./rules/kept { KeptJourney, KeptRival }
import ./rules/meadow { Meadow, MeadowNumber }
import ./rules/repeat { repeat_mark }
import ./rules/rival { Rival }

// Each meadow has its own key, so tabs in different meadows never write over each other.
pub fn key_for(number: MeadowNumber) -> Text { "journey-{number}" }

pub data Found { journey: Journey, rival: Rival, is_on_ending: Bool, is_repeating: Bool }

// The meadow's journey as it was left, unless it's missing or damaged.
pub fn find(meadow: Meadow) -> Found? {
  kept = try json.try_decode<KeptJourney>(try Storage.get(:local, key_for(meadow.number)))
  (journey, rival) = (try kept.replay(meadow), try kept.rival.replay(meadow))
  if kept.is_repeating and repeat_mark(rival, journey) is none { return none }
  Found { journey, rival, is_on_ending: kept.is_on_ending, is_repeating: kept.is_repeating }
}

// A slot's key can't change, so each meadow needs a Keeper of its own.
pub view Keeper(number: MeadowNumber) {
  live slot = storage.slot<KeptJourney?>(key_for(number), none)

  // Only the wind moves at dawn, so a tab that's left there doesn't save over another's journey.
  live moment = if game.stage == :settled { none } else { some(game.journey.tonight.clock) }

  // A phone may drop the page with no warning, so this saves in every frame.
  task save {
    run while game.screen != :cover and not game.has_come_back
    restart on game.screen, game.stage, game.opening_at, @moment

    @slot.set(
      KeptJourney.of(
        game.journey,
        game.screen == :ending,
        KeptRival.of(game.rival),
        is_repeating: game.opening_at is not none,
      )
    )

    // What was saved before is now out of date, and would give water back or take back a press.
    if @slot.has_failed { _ = Storage.set(:local, key_for(number), none) }
  }
}
