// How far the journey has got.
import ./game
import ./meadows
import ./rules/journey { most_nights }
import ./words

pub view TopBar() {
  live night_number = game.journey.night_number()
  live meadow_number = game.journey.meadow.number

  <header>
    <div>
      <div class="progress">
        <p>"Night {@night_number} of {most_nights}"</p>
        <p class="distance">{words.meters(game.journey.distance())}</p>
      </div>
      <p class="meadow">
        "Meadow {@meadow_number}"
        if meadows.best(@meadow_number) is some(best) { ", best {words.meters(best)}" }
      </p>
    </div>
  </header>
}
