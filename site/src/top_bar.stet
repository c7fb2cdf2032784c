// How far the journey has got.
import ./game
import ./rules/journey { most_nights }
import ./words

pub view TopBar() {
  live night_number = game.journey.night_number()

  <header>
    <div class="progress">
      <p>"Night {@night_number} of {most_nights}"</p>
      <p class="distance">{words.meters(game.journey.distance())}</p>
    </div>
  </header>
}
