// The rules in the player's words, and the keys.
import widgets/dialog
import widgets/shortcuts
import ./play
import ./rules/grid { Yield }
import ./rules/plot { Edge }

type Move = cut(Edge) | take_back | back_to_fork | rub_out

live commands = [
  shortcuts.Command { id: Move.cut(:north), label: "Cut the north edge", keys: "up" },
  shortcuts.Command { id: Move.cut(:east), label: "Cut the east edge", keys: "right" },
  shortcuts.Command { id: Move.cut(:south), label: "Cut the south edge", keys: "down" },
  shortcuts.Command { id: Move.cut(:west), label: "Cut the west edge", keys: "left" },
  shortcuts.Command { id: Move.take_back, label: "Take back a strip", keys: "z" },
  shortcuts.Command { id: Move.back_to_fork, label: "Go back to the fork", keys: "f" },
  shortcuts.Command { id: Move.rub_out, label: "Rub out a yield", keys: "backspace" },
]

var listener = shortcuts.Listener()

pub fn press_key(event: KeyEvent) {
  // A key that's held a little too long shouldn't cut a second strip.
  if event.repeat { return }
  if event.key.to_int() is some(digit) and not (event.ctrl or event.meta or event.alt) {
    return play.pencil(Yield.of(digit))
  }

  move = @listener.press(event, @commands) else return
  match move {
    :cut(edge) => play.cut(edge)
    :take_back => play.take_back()
    :back_to_fork => play.back_to_fork()
    :rub_out => play.pencil(none)
  }
}

pub view Help(on.close) {
  <dialog.Dialog aria-label="The rules" on.close={on.close()}>
    <h2 tabindex="-1" autofocus>"How was this field cut?"</h2>
    <ul>
      <li>"Each pass took one whole edge of the standing wheat. Drag along an edge to cut it."</li>
      <li>
        "Each pass has a ticket, and its weight is the sum of the strip. Some are washed out."
      </li>
      <li>
        "The storm moves east every few passes. A column has to be gone before it's rained on."
      </li>
      <li>"A blue tag under a column gives the last pass that finds it dry."</li>
      <li>"A smudge hides a yield from 1 to 9. Tap it, and then press or type the digit."</li>
      <li>"Press a ticket to take back its pass and those after it."</li>
      <li>
        "Wheat that you've reached is a dead end once each of its edges is refused or leaves a "
        "dead end. A hint can show one too. An edge into one is crossed out, and can't be cut."
      </li>
      <li>
        "A ticket whose strip left a dead end is striped. Back to the fork, or F, takes those back."
      </li>
    </ul>
    <p>
      "There's only ever one answer. Find it with no hints and no strips taken back to win gold."
    </p>
    <shortcuts.Sheet commands={@commands}/>
    <button class="primary" on.click={on.close()}>"To the field"</button>
  </dialog.Dialog>
}
