// Which rival a journey races.
import ./challenges
import ./meadows
import ./rules/journey { Journey }
import ./rules/meadow { Meadow }
import ./rules/rival { Rival }

// Who the title screen offers to race.
pub fn first(meadow: Meadow) -> Rival { challenges.challenger(meadow) else usual(meadow) }

// Who to race when the player leaves this journey for another try at its meadow.
pub fn next(journey: Journey, rival: Rival) -> Rival {
  if rival.stays_after(journey) { rival } else { usual(journey.meadow) }
}

// Who to race when there's no challenger.
pub fn usual(meadow: Meadow) -> Rival { best(meadow) else Rival.wild(meadow) }

fn best(meadow: Meadow) -> Rival? {
  rival = try Rival.of(:best, meadow, try meadows.best_stalks(meadow.number))
  if rival.distance() == meadows.best(meadow.number) { rival } else { none }
}
