// Keeps a click or a touch from doing more than the player meant, and decides which button then has
// the focus. This listens to the whole document, so it covers the buttons of Stet's own parts too.
import browser

// Whether the latest press has already done its one thing.
var is_spent = false

// This is for a handler that acts as a press lands. The browser aims the rest of a touch at
// whatever is under the finger by then, which may be a button that has only just appeared.
pub fn spend(event: PointerEvent) {
  @is_spent = true
  if event.touch or event.pen { event.prevent_default() }
}

pub fn listen() {
  // The browser would give a button the focus, and so Space and Enter, as a press lands on it. Here
  // that waits for the click, which may yet be called off.
  document.on_mousedown(event => if is_on_control(event) { event.prevent_default() }, capture: true)
  document.on_pointerdown(hear_landing, capture: true)
  document.on_click(hear_click, capture: true)
}

// A press beside the help, which closes it, lands on the dialog itself.
fn is_on_control(event: Event) -> Bool {
  target = event.target_element else return false
  target.matches("button, button *, dialog")
}

fn hear_landing(event: browser.PointerEvent) {
  @is_spent = false

  // A finger's long press moves the focus with no mousedown.
  if event.pointer_type != "mouse" and is_on_control(event) { event.prevent_default() }
}

fn hear_click(event: browser.PointerEvent) {
  is_from_key = event.detail == 0
  if is_from_key { return }
  if replace(edit @is_spent, false) { return event.stop_propagation() }
  button = event.target_element?.closest("button") else return
  button.focus(focus_visible: false, prevent_scroll: true)
}

// Space and Enter then belong to the game again.
pub fn focus_main_button() { Window.focus("main-button") }

// Any button in the meadow but the main one. While it has the focus, Space works it and not the
// game, so it hands the focus back as it's used.
pub view SideButton(children: view(), ...button) {
  <button on.keydown.space={event.stop_propagation()} on.click={focus_main_button()} ...>
    children()
  </button>
}
