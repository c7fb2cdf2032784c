// The title screen. Until Begin, it keeps up with what other tabs save, so that it names the right
// rival, and warns just when Begin would replace a kept journey.
import storage
import ./challenges
import ./game
import ./keeping
import ./meadows
import ./sentence { Sentence }
import ./top_bar { MeadowName }
import ./words

table Notice | text: Str {
  unreadable | "That challenge couldn't be read."
  replacing  | "Begin replaces the kept journey."
}

// Whether Begin would replace a kept journey.
var would_replace = false

live notice: Notice? = if @would_replace {
  :replacing
} else if challenges.is_in_address() and game.rival.kind != :challenger {
  :unreadable
} else {
  none
}

fn look_for_kept() {
  @would_replace = keeping.find(game.journey.meadow) is not none
}

// A stray touch on the picture mustn't cost a kept journey, even one that this tab has yet to hear
// of.
pub fn press_picture() {
  look_for_kept()
  if not @would_replace { game.press() }
}

task follow_best {
  restart on meadows.best(game.journey.meadow.number)

  game.choose_rival_again()
}

pub view Cover() {
  var has_news = true
  live other_tabs =
    storage.watch(keeping.key_for(game.journey.meadow.number), on.outside_change: @has_news = true)

  // Another tab saves in every frame, and it takes most of a frame to check a long journey.
  task follow_kept {
    loop {
      await until @has_news
      @has_news = false
      look_for_kept()
      await sleep(250ms)
    }
  }

  <div class="cover">
    <h1>"When to Open the Parasol"</h1>
    <p>
      "A mushroom has one night’s water for its stalk and its spores. "
      "Rise above the grass, watch for a gust, and press to open. "
      "The farthest spore to find damp soil is tomorrow’s mushroom."
    </p>
    <div class="race">
      <MeadowName/>
      <p class="rival"><Sentence text="Your rival: {words.name_and_distance(game.rival)}"/></p>
      if @notice is some(notice) { <p class="notice" role="alert">{notice.text}</p> }
    </div>
    <button id="main-button" class="main-button" autofocus on.click={game.press()}>"Begin"</button>
  </div>
}
