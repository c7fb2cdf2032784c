// How far the journey has got, and the buttons that aren't part of the game.
import icons { Icon }
import ./game
import ./meadows
import ./rules/journey { most_nights }
import ./sound
import ./words

pub view TopBar() {
  <header>
    <div>
      <div class="progress">
        <p>"Night {game.journey.night_number()} of {most_nights}"</p>
        <p class="distance">{words.meters(game.journey.distance())}</p>
      </div>
      <p class="rival">
        "{game.rival.kind.label} " <b>{words.meters(game.rival.total(game.journey))}</b>
      </p>
      <MeadowName/>
    </div>
    <div class="tools">
      <Tool label={if sound.is_on { "Mute" } else { "Unmute" }} keys="M" on.use={sound.toggle()}>
        <Icon name={if sound.is_on { icons.volume_2 } else { icons.volume_x }}/>
      </Tool>
      <Tool label="Pause and help" keys="P" on.use={game.pause()}>
        <Icon name={icons.pause}/>
      </Tool>
    </div>
  </header>
}

pub view MeadowName() {
  live number = game.journey.meadow.number

  <p class="meadow">
    "Meadow {@number}"
    if meadows.best(@number) is some(best) { ", best {words.meters(best)}" }
  </p>
}

// Space works this button while it has the focus, so it hands the focus back once it's been used.
view Tool(label: Str, keys: Str, children: view(), on.use) {
  <button
    class="ghost icon"
    aria-label={label}
    data-tip={label}
    data-tip-keys={keys}
    on.keydown.space={event.stop_propagation()}
    on.click={
      Window.focus("main-button")
      on.use()
    }
  >
    children()
  </button>
}
