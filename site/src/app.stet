import widgets/tooltips
import ./coming_back
import ./cover { Cover }
import ./dawn { DawnReport }
import ./dock { Dock }
import ./ending { Ending }
import ./game
import ./help { Help }
import ./keeping { Keeper }
import ./meadows
import ./paint/lettering { CanvasLettering, Lettering }
import ./pointer
import ./rules/journey { Journey }
import ./sound
import ./stage { Stage }
import ./top_bar { TopBar }
import ./waits { Shield }
import ./words

// What's offered as a best is always the player's own score and stalks, and never a rival's.
claim before meadows.record(_, distance, stalks) {
  distance == game.journey.distance() and stalks == game.journey.stalks()
}

with Lettering = CanvasLettering {}

view Page() {
  live meadow_number = game.journey.meadow.number

  <main
    class="dark"
    on.keydown={
      sound.wake()
      help.hear_key(event)
    }
    on.pointerup={sound.wake()}
    on.mount={pointer.listen()}
  >
    // After Back or Forward, the focus, the pictures and every task under this start afresh, as
    // they do after a reload.
    <Visit key={coming_back.returns}/>
    if game.is_paused { <Help/> }
    <tooltips.Tooltips/>
    <Keeper key={@meadow_number} number={@meadow_number}/>
  </main>
}

view Visit() {
  live meadow_number = game.journey.meadow.number

  task record_distance {
    run while game.journey.is_over()
    restart on @meadow_number

    meadows.record(@meadow_number, game.journey.distance(), game.journey.stalks())
  }

  if game.screen == :ending { <Ending key={@meadow_number}/> } else { <Play/> }
}

view Play() {
  <div class="play">
    <div class="window">
      <Stage/>
      <div class="overlay">
        if game.screen == :cover { <Cover/> } else { <Commentary/> }
      </div>
    </div>
    if game.screen == :meadow { <Dock/> }
    <Shield/>
  </div>
}

view Commentary() {
  <TopBar/>
  if game.stage == :settled {
    <DawnReport journey={game.journey} rival={game.rival}/>
  } else {
    <p class="advice">{words.advice(game.journey)}</p>
  }
}
