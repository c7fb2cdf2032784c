// The waits that keep the second half of a double press from doing something of its own. They're
// all as long as each other, and two may run at once, but each blocks something different.

const double_press_time = 600ms

// Continue turns into the button that opens the cap, and a key may be pressed twice as easily as a
// button. So this has the game ignore every press and Repeat, whether by key, click or touch.
pub action block_presses() {
  restart if running

  await sleep(double_press_time)
}

// Closing the help, or a click that changes the journey, can leave the picture or another button
// under the pointer. Nothing has moved under the keys, so this leaves Space and R alone.
pub action block_pointer() {
  restart if running

  await sleep(double_press_time)
}

// The ending's choices may appear where "See the journey" was, and two of them lose the panorama.
// This blocks just those buttons, so the panorama and the logbook work at once.
pub action block_choices() {
  restart if running

  await sleep(double_press_time)
}

pub live are_presses_blocked = block_presses.running
pub live are_choices_blocked = block_choices.running

// The night stands still while any way to open the cap is blocked, so a wait costs no moment.
pub live is_clock_blocked = block_presses.running or block_pointer.running

// This lies over the picture and its buttons while the pointer is blocked, and takes no focus.
pub view Shield() {
  if block_pointer.running {
    <div class="shield" on.mousedown={event.prevent_default()}></div>
  }
}

pub fn stop_all() {
  block_presses.stop()
  block_pointer.stop()
  block_choices.stop()
}
