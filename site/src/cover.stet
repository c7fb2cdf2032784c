// The words on the title screen.
import storage
import ./game
import ./keeping
import ./sentence { Sentence }
import ./top_bar { MeadowName }
import ./words

pub view Cover() {
  var has_news = true
  live other_tabs =
    storage.watch(keeping.key_for(game.journey.meadow.number), on.outside_change: @has_news = true)

  // Another tab saves in every frame, and it takes most of a frame to check a long journey.
  task follow_kept {
    loop {
      await until @has_news
      @has_news = false
      game.look_for_kept()
      await sleep(250ms)
    }
  }

  <div class="cover">
    <h1>"When to Open the Parasol"</h1>
    <p>
      "A mushroom has one night’s water for its stalk and its spores. "
      "Rise above the grass, watch for a gust, and press to open. "
      "The farthest spore to find damp soil is tomorrow’s mushroom."
    </p>
    <div class="race">
      <MeadowName/>
      <p class="rival"><Sentence text="Your rival: {words.name_and_distance(game.rival)}"/></p>
      if game.notice is some(notice) { <p class="notice" role="alert">{notice.text}</p> }
    </div>
    <button id="main-button" class="main-button" autofocus on.click={game.press()}>"Begin"</button>
  </div>
}
