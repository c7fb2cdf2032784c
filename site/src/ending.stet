// The end of a journey.
import icons { Icon }
import widgets/toasts
import ./challenges
import ./coming_back
import ./game
import ./meadows
import ./logbook { Logbook }
import ./panorama_view { Panorama }
import ./waits
import ./words

action copy_challenge() {
  restart if running

  link = challenges.link(game.journey)
  challenge = "My parasols went {words.headline(game.journey)}. Can yours go farther? {link}"
  if await Clipboard.write(challenge) {
    toasts.show("Copied. The link opens this meadow, with your journey as the rival.")
  } else {
    notice = "This browser wouldn’t copy it. The link is {link}"
    _ = await toasts.show_with_button(notice, "Done", kind: :error, duration: 0s)
  }
}

pub view Ending() {
  live meadow_number = game.journey.meadow.number

  task arrive { waits.block_choices() }

  // A toast with a button goes when its action stops, so no link is left for the next ending.
  task withdraw_challenge {
    on_exit(() => copy_challenge.stop())
    await until false
  }

  <div class="ending">
    // The focus comes here and not to a button, so that one press too many can't lose the picture.
    <hgroup tabindex="-1" autofocus>
      <h1>{words.headline(game.journey)}</h1>
      <p class="verdict">{words.verdict(game.journey, game.rival)}</p>
      <p class="rival">"Your rival: {words.name_and_distance(game.rival)}"</p>
      <p>{words.epitaph(game.journey)}</p>
    </hgroup>
    <Panorama journey={game.journey} rival={game.rival}/>
    <div class="choices" inert={waits.are_choices_blocked}>
      <button class="primary" on.click={game.retry_meadow()}>"Try this meadow again"</button>
      <button on.click={coming_back.visit_another_meadow()}>
        <Icon name={icons.shuffle}/>"Another meadow"
      </button>
      <button
        aria-busy={panorama_view.save_panorama.running}
        on.click={panorama_view.save_panorama(game.journey, game.rival)}
      >
        <Icon name={icons.download}/>"Save the panorama"
      </button>
      <button on.click={copy_challenge()}><Icon name={icons.link}/>"Copy a challenge"</button>
    </div>
    if meadows.best(@meadow_number) is some(best) {
      <p class="best">"Your best in meadow {@meadow_number} is {words.meters(best)}."</p>
    }
    <div class="logbook"><Logbook journey={game.journey} rival={game.rival}/></div>

    // Only this screen has toasts. In the meadow, they'd cover the map and the button.
    <toasts.ToastList/>
  </div>
}
