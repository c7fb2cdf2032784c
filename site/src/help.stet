// The keys, and the dialog that explains the game while it's paused.
import widgets/dialog
import widgets/shortcuts
import ./game
import ./pointer
import ./sentence { Sentence }
import ./sound

type Shortcut = press | repeat | help | sound

const commands: List<shortcuts.Command<Shortcut>> = [
  shortcuts.Command { id: :press, label: "Open the parasol, or go on", keys: "space" },
  shortcuts.Command { id: :repeat, label: "Repeat your best’s night", keys: "r" },
  shortcuts.Command { id: :help, label: "Pause, and show this help", keys: "p" },
  shortcuts.Command { id: :sound, label: "Mute or unmute", keys: "m" },
]

var listener = shortcuts.Listener()

pub fn hear_key(event: KeyEvent) {
  // A key that's held down would skip the dawn and open the next cap at its lowest, or scroll the
  // panorama away.
  if event.repeat and event.key is " " | "Enter" { return event.prevent_default() }
  if event.repeat or game.screen == :ending { return }

  // While the help is open, Space belongs to its button.
  offered = commands.filter(command => not game.is_paused or command.id == :sound)
  shortcut = @listener.press(event, offered) else return
  match shortcut {
    :press => game.press()
    :repeat => game.use_repeat()
    :help => game.pause()
    :sound => sound.toggle()
  }
}

// The focus would otherwise go back to the pause button, where Space would only pause again.
fn resume() {
  game.resume()
  pointer.focus_main_button()
}

pub view Help() {
  // A dialog keeps its keys from the page's handler.
  <dialog.Dialog aria-label="How to play" on.close={resume()} on.keydown={hear_key(event)}>
    <div class="stack">
      <h2>"How to play"</h2>
      <p>"Send your line of mushrooms as far across the meadow as you can in seven nights."</p>
      <ul>
        <li>
          <b>"Water. "</b>
          <Sentence text="Each of a night’s 100 drops makes either 3 mm of stalk or one spore."/>
        </li>
        <li>
          <b>"Grass. "</b>
          "The wind dies away below its tips, and tall grass downwind catches low spores."
        </li>
        <li>
          <b>"Gusts. "</b>
          "They roll in from the left, and are on the map four seconds early. The cap is slow, so open ahead of one."
        </li>
        <li>
          <b>"Damp soil. "</b>
          "It’s the green moss, and it gets scarcer. If no spore finds any, the journey ends."
        </li>
        <li>
          <b>"The race. "</b>
          "The pale mushrooms are your rival’s: a challenger from a link, your best here, or the wild parasol. "
          "It has your rules and your winds, and the water gauge marks where it opens. Finish farther on to win."
        </li>
        <li>
          <b>"Repeat. "</b>
          "Against your best, it opens tonight’s cap exactly at the mark. You can still press to open sooner."
        </li>
      </ul>
      <shortcuts.Sheet commands={commands}/>
    </div>
    <footer><button class="primary" on.click={resume()}>"Back to the meadow"</button></footer>
  </dialog.Dialog>
}
