// The end of a journey.
import icons { Icon }
import ./game
import ./logbook { Logbook }
import ./panorama_view { Panorama }
import ./words

pub view Ending() {
  var is_arriving = true

  // The second half of a double click on "See the journey" mustn't land on one of the buttons.
  task arrive {
    await sleep(600ms)
    @is_arriving = false
  }

  <div class="ending">
    // The focus comes here and not to a button, so that one press too many can't lose the picture.
    <hgroup tabindex="-1" autofocus>
      <h1>{words.headline(game.journey)}</h1>
      <p>{words.epitaph(game.journey)}</p>
    </hgroup>
    <Panorama journey={game.journey}/>
    <div class="choices" inert={@is_arriving}>
      <button class="primary" on.click={game.try_again()}>"Try this meadow again"</button>
      <button on.click={panorama_view.save_panorama(game.journey.meadow.number)}>
        <Icon name={icons.download}/>"Save the panorama"
      </button>
    </div>
    <div class="logbook"><Logbook journey={game.journey}/></div>
  </div>
}
