// The end of a journey.
import ./game
import ./panorama_view { Panorama }
import ./words

pub view Ending() {
  <div class="ending">
    // The focus comes here and not to a button, so that one press too many can't lose the picture.
    <hgroup tabindex="-1" autofocus>
      <h1>{words.headline(game.journey)}</h1>
      <p>{words.epitaph(game.journey)}</p>
    </hgroup>
    <Panorama journey={game.journey}/>
    <div class="choices">
      <button class="primary" on.click={game.try_again()}>"Try this meadow again"</button>
    </div>
  </div>
}
