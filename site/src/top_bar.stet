// How far the journey has got, and the buttons that aren't part of the game.
import icons { Icon }
import ./game
import ./meadows
import ./pointer { SideButton }
import ./rules/journey { most_nights }
import ./sound
import ./words

pub view TopBar() {
  <header>
    <div>
      <div class="progress">
        <p>"Night {game.journey.night_number()} of {most_nights}"</p>
        <p class="distance">{words.meters(game.journey.distance())}</p>
      </div>
      <p class="rival">
        "{game.rival.kind.label} " <b>{words.meters(game.rival.total(game.journey))}</b>
      </p>
      <MeadowName/>
    </div>
    <div class="tools">
      <Tool label={if sound.is_on { "Mute" } else { "Unmute" }} keys="M" on.use={sound.toggle()}>
        <Icon name={if sound.is_on { icons.volume_2 } else { icons.volume_x }}/>
      </Tool>
      <Tool label="Pause and help" keys="P" on.use={game.pause()}>
        <Icon name={icons.pause}/>
      </Tool>
    </div>
  </header>
}

pub view MeadowName() {
  live number = game.journey.meadow.number

  <p class="meadow">
    "Meadow {@number}"
    if meadows.best(@number) is some(best) { ", best {words.meters(best)}" }
  </p>
}

view Tool(label: Str, keys: Str, children: view(), on.use) {
  <SideButton
    class="ghost icon"
    aria-label={label}
    data-tip={label}
    data-tip-keys={keys}
    on.click={on.use()}
  >
    children()
  </SideButton>
}
