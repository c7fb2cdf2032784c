// The instruments and the buttons, under the picture.
import ./game
import ./lookout { Lookout }
import ./pointer { SideButton }
import ./rules/night { Drops, Night }

pub view Dock() {
  <footer class="dock">
    <Lookout
      meadow={game.journey.meadow}
      night={game.journey.tonight}
      rival={game.rival.pose(game.journey)}
    />
    <WaterGauge night={game.journey.tonight} mark={game.rival.mark(game.journey)}/>
    <div class="buttons" class.against-best={game.rival.kind == :best}>
      <MainButton/>
      if game.has_come_back and not game.journey.is_over() {
        <SideButton class="start-again" on.click={game.abandon_journey()}>"Start again"</SideButton>
      }
      if game.offered_mark is not none { <Repeat/> }
    </div>
    <Clearance/>
  </footer>
}

// There's one button all night, and it's never really disabled, so it keeps the keyboard's focus.
view MainButton() {
  live is_waiting = not game.is_held and game.stage is :sprouting | :drifting
  live label = match game.stage {
    _ if game.is_held => "Continue"
    :sprouting => "Sprouting…"
    :rising => "Open the parasol"
    :drifting => "Drifting…"
    :settled => if game.journey.is_over() { "See the journey" } else { "Next night" }
  }

  <button
    id="main-button"
    class="main-button"
    autofocus
    aria-disabled={@is_waiting}
    on.click={game.press()}
  >
    {@label}
  </button>
}

view Repeat() {
  <SideButton
    class="repeat"
    class.used={game.opening_at is not none}
    aria-disabled={not game.can_repeat}
    on.click={game.use_repeat()}
  >
    if game.opening_at is some(drops) { "Opening at {drops}" } else { "Repeat" }
  </SideButton>
}

view WaterGauge(night: Night, mark: Drops?) {
  <div class="gauge water">
    <p>
      <span>"Stalk " <b>{night.stalk_water.with_noun("drop", "drops")}</b></span>
      <span>"Spores " <b>"{night.spore_water()}"</b></span>
    </p>
    <div class="bar" class.open={night.is_open}><div style.width="{night.stalk_water}%"></div></div>
    if mark is some(drops) {
      <div
        class="mark"
        role="img"
        aria-label="The rival’s drops tonight: {drops}"
        style.left="{drops}%"
      >
        "{drops}"
      </div>
    }
  </div>
}

view Clearance() {
  live origin = game.journey.tonight.site.origin
  live grass = game.journey.meadow.grass_at(F64(@origin))
  live height = F64(game.journey.tonight.height())
  live tallest = F64(night.height_after(night.night_water))

  <div class="gauge clearance">
    <p>
      <span>"Cap " <b>"{(@height / 10.0).to_fixed(0)} cm"</b></span>
      <span>"Grass " <b>"{(@grass / 10.0).to_fixed(0)} cm"</b></span>
    </p>
    <div class="bar">
      <div style.width="{100.0 * @height / @tallest}%"></div>
      <div class="grass-line" style.left="{100.0 * @grass / @tallest}%"></div>
    </div>
  </div>
}
