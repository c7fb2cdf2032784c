// The words on the title screen.
import ./game
import ./sentence { Sentence }
import ./top_bar { MeadowName }
import ./words

pub view Cover() {
  <div class="cover">
    <h1>"When to Open the Parasol"</h1>
    <p>
      "A mushroom has one night’s water for its stalk and its spores. "
      "Rise above the grass, watch for a gust, and press to open. "
      "The farthest spore to find damp soil is tomorrow’s mushroom."
    </p>
    <div class="race">
      <MeadowName/>
      <p class="rival"><Sentence text="Your rival: {words.name_and_distance(game.rival)}"/></p>
      if game.notice is some(notice) { <p class="notice" role="alert">{notice.text}</p> }
    </div>
    <button id="main-button" class="main-button" autofocus on.click={game.press()}>"Begin"</button>
  </div>
}
