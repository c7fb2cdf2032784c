// The journey that's being played, and what the player can do to it.
import browser
import ./keeping
import ./meadows
import ./rivals
import ./rules/journey { Journey }
import ./rules/kept { KeptRival }
import ./rules/meadow { Meadow }
import ./rules/repeat { advance_repeating, repeat_mark }
import ./rules/rival { Rival }
import ./waits

// A hidden tab gets no frames. A longer gap counts as this many milliseconds, so the night waits.
const longest_frame = 250

pub type Screen = cover | meadow | ending

pub var screen = Screen.cover
pub var is_paused = false
pub var journey = Journey(Meadow(meadows.requested()))
pub var rival = rivals.first(@journey.meadow)

// Whether this is a kept journey that the player has yet to go on with.
pub var has_come_back = false

// Whether the player has used Repeat tonight.
var has_used_repeat = false

// How often Back or Forward has returned to this page without loading it again.
pub var returns = 0

pub live stage = @journey.tonight.stage()

// The night is held while it waits for Continue, and stopped while it's held or paused.
pub live is_held = @has_come_back and @stage != :settled
pub live is_stopped = @is_held or @is_paused

// The drops that Repeat offers to open at, and those that it's going to.
pub live offered_mark = repeat_mark(@rival, @journey)
pub live opening_at = if @has_used_repeat { @offered_mark } else { none }

pub live can_repeat = @screen == :meadow
  and @offered_mark is not none
  and not (@is_stopped or waits.are_presses_blocked)

task open_page {
  arrive()
  window.on_pageshow(event => if event.persisted { return_to_page() })
}

// The browser has held this page just as it was left, while other pages may have played on. So this
// does what a reload would, except that a journey stays if none is kept.
fn return_to_page() {
  @returns += 1
  @is_paused = false
  waits.stop_all()
  if @screen == :cover {
    @journey = Journey(Meadow(meadows.requested()))
    @rival = rivals.first(@journey.meadow)
    arrive()
  } else {
    @has_come_back = true
    bring_back()
  }
}

fn arrive() {
  if @rival.kind != :challenger { return bring_back() }
  kept_rival = keeping.find(@journey.meadow)?.rival else return
  if KeptRival.of(kept_rival) == KeptRival.of(@rival) { bring_back() }
}

fn bring_back() {
  kept = keeping.find(@journey.meadow) else return
  @journey = kept.journey
  @rival = kept.rival
  @has_used_repeat = kept.is_repeating
  @screen = if kept.is_on_ending { :ending } else { :meadow }
  @has_come_back = true
}

// Only the title screen's rival can change, since a journey's never does.
pub fn choose_rival_again() {
  if @screen == :cover and @rival.kind != :challenger { @rival = rivals.usual(@journey.meadow) }
}

pub fn press() {
  if waits.are_presses_blocked { return }
  if @is_held { return continue_night() }

  @has_come_back = false
  match @screen {
    :cover => @screen = :meadow
    :meadow if @journey.is_over() => @screen = :ending
    :meadow if @stage == :settled => go_on()
    :meadow => @journey.open_cap()
    :ending => return
  }
}

fn go_on() {
  @journey.go_on()
  @has_used_repeat = false
}

pub fn use_repeat() {
  if @can_repeat { @has_used_repeat = true }
}

fn continue_night() {
  @has_come_back = false
  waits.block_presses()
}

pub fn pause() { @is_paused = true }

pub fn resume() {
  @is_paused = false
  waits.block_pointer()
}

pub fn try_again() { begin(@journey.meadow, rivals.next(@journey, @rival)) }

pub fn start_again() {
  was_against_best = @rival.kind == :best
  try_again()

  // Repeat then appears where this button was, and mustn't take the second half of a double click.
  if @rival.kind == :best and not was_against_best { waits.block_pointer() }
}

pub fn try_another_meadow() {
  meadow = Meadow(meadows.move_on(@journey.meadow.number))
  begin(meadow, rivals.usual(meadow))
  bring_back()

  // The second half of a double click mustn't go on with that journey, or start it again.
  if @has_come_back { waits.block_pointer() }
}

fn begin(meadow: Meadow, take next_rival: Rival) {
  @journey = Journey(meadow)
  @rival = next_rival
  @screen = :meadow
  @has_come_back = false
  @has_used_repeat = false
}

// A reload has to open the journey's own meadow, even if midnight has brought a new one.
task name_meadow {
  run while @screen != :cover
  restart on @journey.meadow.number

  meadows.put_in_address(@journey.meadow.number)
}

task record_distance {
  run while @journey.is_over()
  restart on @journey.meadow.number, @returns

  meadows.record(@journey.meadow.number, @journey.distance(), @journey.stalks())
}

task pass_time {
  run while @screen == :meadow and not (@is_stopped or waits.is_clock_blocked)

  var last_frame = (await Window.next_frame()).round()
  loop {
    now = (await Window.next_frame()).round()
    elapsed = u16((now - last_frame).to_int_clamped(0, longest_frame))
    match @opening_at {
      some(mark) => advance_repeating(edit @journey, mark, elapsed)
      none => @journey.advance(elapsed)
    }

    last_frame = now
  }
}
