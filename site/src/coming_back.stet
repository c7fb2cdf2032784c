// Brings a kept journey back: as the page loads, when Back or Forward returns to it, and on the way
// to another meadow.
import browser
import ./game
import ./keeping
import ./meadows
import ./rules/kept { KeptRival }
import ./waits

// How often Back or Forward has returned to this page without loading it again.
pub var returns = 0

task open_page {
  arrive()
  window.on_pageshow(event => if event.persisted { return_to_page() })
}

// The browser has held this page just as it was left, while other pages may have played on. So this
// does what a reload would, except that a journey stays if none is kept.
fn return_to_page() {
  @returns += 1
  game.reopen()
  if game.screen == :cover { arrive() } else { bring_back() }
}

// A link's challenger stays on the title screen, unless it's the kept journey's own rival.
fn arrive() {
  if game.rival.kind != :challenger { return bring_back() }
  kept_rival = keeping.find(game.journey.meadow)?.rival else return
  if KeptRival.of(kept_rival) == KeptRival.of(game.rival) { bring_back() }
}

pub fn visit_another_meadow() {
  game.move_on()
  bring_back()

  // The second half of a double click mustn't go on with that journey, or start it again.
  if game.has_come_back { waits.block_pointer() }
}

fn bring_back() {
  kept = keeping.find(game.journey.meadow) else return
  game.restore(kept.journey, kept.rival, kept.is_on_ending, kept.is_repeating)
}

// A reload has to open the journey's own meadow, even if midnight has brought a new one.
task name_meadow {
  run while game.screen != :cover
  restart on game.journey.meadow.number

  meadows.put_in_address(game.journey.meadow.number)
}
