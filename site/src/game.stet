// The journey that's being played, and the one thing that the player can do to it.
import ./meadows
import ./rules/journey { Journey }
import ./rules/meadow { Meadow }

// A hidden tab gets no frames. A longer gap counts as this many milliseconds, so the night waits.
const longest_frame = 250

pub const double_click_time = 600ms

pub type Screen = cover | meadow | ending

pub var screen = Screen.cover
pub var is_paused = false
pub var journey = Journey(Meadow(meadows.requested()))

pub live stage = @journey.tonight.stage()

pub fn press() {
  match @screen {
    :cover => @screen = :meadow
    :meadow if @journey.is_over() => @screen = :ending
    :meadow if @stage == :settled => @journey.go_on()
    :meadow => @journey.open_cap()
    :ending => return
  }
}

pub fn pause() { @is_paused = true }

// This runs until a double click would be over. The night waits for it, so no moment is lost.
pub action resume() {
  restart if running

  @is_paused = false
  await sleep(double_click_time)
}

pub fn try_again() {
  @journey = Journey(@journey.meadow)
  @screen = :meadow
}

pub fn try_another_meadow() {
  @journey = Journey(Meadow(meadows.move_on(@journey.meadow.number)))
  @screen = :meadow
}

task record_distance {
  run while @journey.is_over()

  meadows.record(@journey.meadow.number, @journey.distance())
}

task pass_time {
  run while @screen == :meadow and not @is_paused and not resume.running

  var last_frame = (await Window.next_frame()).round()
  loop {
    now = (await Window.next_frame()).round()
    @journey.advance(u16((now - last_frame).to_int_clamped(0, longest_frame)))
    last_frame = now
  }
}
