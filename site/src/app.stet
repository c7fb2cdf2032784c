import widgets/toasts
import ./dawn { DawnReport }
import ./dock { Dock }
import ./ending { Ending }
import ./game
import ./stage { Stage }
import ./top_bar { TopBar }
import ./words

view Page() {
  <main class="dark">
    if game.screen == :ending { <Ending/> } else { <Play/> }
    <toasts.ToastList/>
  </main>
}

view Play() {
  <div class="play">
    <div class="window">
      <Stage/>
      <div class="overlay">
        <TopBar/>
        if game.stage == :settled {
          <DawnReport journey={game.journey}/>
        } else {
          <p class="advice">{words.advice(game.journey)}</p>
        }
      </div>
    </div>
    <Dock/>
  </div>
}
