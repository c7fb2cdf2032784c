// The journey that's being played, and what the player can do to it.
import browser
import ./meadows
import ./rivals
import ./rules/journey { Journey }
import ./rules/meadow { Meadow }
import ./rules/repeat { advance_repeating, repeat_mark }
import ./rules/rival { Rival }
import ./waits

// A hidden tab gets no frames. A longer gap counts as this many milliseconds, so the night waits.
const longest_frame = 250

pub type Screen = cover | meadow | ending

pub var screen = Screen.cover
pub var is_paused = false
pub var journey = Journey(Meadow(meadows.requested()))
pub var rival = rivals.first(@journey.meadow)

// Whether this is a kept journey that the player has yet to go on with.
pub var has_come_back = false

// Whether the player has used Repeat tonight.
var has_used_repeat = false

pub live stage = @journey.tonight.stage()

// The night is held while it waits for Continue, and stopped while it's held or paused.
pub live is_held = @has_come_back and @stage != :settled
pub live is_stopped = @is_held or @is_paused

// The drops that Repeat offers to open at, and those that it's going to.
pub live offered_mark = repeat_mark(@rival, @journey)
pub live opening_at = if @has_used_repeat { @offered_mark } else { none }

pub live can_repeat = @screen == :meadow
  and @offered_mark is not none
  and not (@is_stopped or waits.are_presses_blocked)

// Only the title screen's rival can change, since a journey's never does.
pub fn choose_rival_again() {
  if @screen == :cover and @rival.kind != :challenger { @rival = rivals.usual(@journey.meadow) }
}

pub fn press() {
  if waits.are_presses_blocked { return }
  if @is_held { return continue_night() }

  @has_come_back = false
  match @screen {
    :cover => @screen = :meadow
    :meadow if @journey.is_over() => @screen = :ending
    :meadow if @stage == :settled => go_on()
    :meadow => @journey.open_cap()
    :ending => return
  }
}

fn go_on() {
  @journey.go_on()
  @has_used_repeat = false
}

pub fn use_repeat() {
  if @can_repeat { @has_used_repeat = true }
}

fn continue_night() {
  @has_come_back = false
  waits.block_presses()
}

pub fn pause() { @is_paused = true }

pub fn resume() {
  @is_paused = false
  waits.block_pointer()
}

// Replaces the journey with a new one in the same meadow.
pub fn retry_meadow() {
  replace_journey(@journey.meadow, rivals.next(@journey, @rival))
}

// This is Start again, which is offered for an unfinished journey that has come back.
pub fn abandon_journey() {
  was_against_best = @rival.kind == :best
  retry_meadow()

  // Repeat then appears where this button was, and mustn't take the second half of a double click.
  if @rival.kind == :best and not was_against_best { waits.block_pointer() }
}

pub fn move_on() {
  meadow = Meadow(meadows.move_on(@journey.meadow.number))
  replace_journey(meadow, rivals.usual(meadow))
}

fn replace_journey(meadow: Meadow, take next_rival: Rival) {
  @journey = Journey(meadow)
  @rival = next_rival
  @screen = :meadow
  @has_come_back = false
  @has_used_repeat = false
}

// Puts a kept journey in place of this one, where it waits for the player to go on with it.
pub fn restore(take kept: Journey, take its_rival: Rival, is_on_ending: Bool, is_repeating: Bool) {
  @journey = kept
  @rival = its_rival
  @screen = if is_on_ending { :ending } else { :meadow }
  @has_come_back = true
  @has_used_repeat = is_repeating
}

// Leaves the game as if its page had just loaded. The title screen chooses its meadow and rival
// again, and a journey that has begun waits for the player to go on with it.
pub fn reopen() {
  @is_paused = false
  waits.stop_all()
  if @screen == :cover {
    @journey = Journey(Meadow(meadows.requested()))
    @rival = rivals.first(@journey.meadow)
  } else {
    @has_come_back = true
  }
}

task pass_time {
  run while @screen == :meadow and not (@is_stopped or waits.is_clock_blocked)

  var last_frame = (await Window.next_frame()).round()
  loop {
    now = (await Window.next_frame()).round()
    elapsed = u16((now - last_frame).to_int_clamped(0, longest_frame))
    match @opening_at {
      some(mark) => advance_repeating(edit @journey, mark, elapsed)
      none => @journey.advance(elapsed)
    }

    last_frame = now
  }
}
