// The keyboard shortcuts, and the help that lists them.
import widgets/dialog
import widgets/shortcuts { Command }
import ./at_the_saw
import ./brush { Tool }
import ./easel
import ./icon_button { CloseButton }
import ./workshop

type Order = pick(Tool) | cancel_stroke | undo | redo | step_through | help

const commands: List<Command<Order>> = [
  Command { id: :pick(:knot), label: "Paint knots", keys: "k" },
  Command { id: :pick(:sapwood), label: "Paint sapwood", keys: "w" },
  Command { id: :pick(:split), label: "Paint splits", keys: "s" },
  Command { id: :pick(:eraser), label: "Erase", keys: "e" },
  Command { id: :pick(:hand), label: "Stop painting", keys: "h" },
  Command { id: :cancel_stroke, label: "Abandon a stroke", keys: "escape" },
  Command { id: :undo, label: "Undo", keys: "mod+z" },
  Command { id: :redo, label: "Redo", keys: "mod+shift+z" },
  Command { id: :step_through, label: "Step through the cuts", keys: "c" },
  Command { id: :help, label: "Show this help", keys: "?" },
]

var listener = shortcuts.Listener()
var shows_help = false

pub fn press(key: KeyEvent) {
  // In a field, Escape is the browser's.
  if key.in_text_field { return }
  order = @listener.press(key, commands) else return
  match order {
    :pick(tool) => easel.pick(tool)
    :cancel_stroke => easel.cancel_stroke()
    :undo => workshop.undo_change()
    :redo => workshop.redo_change()
    :step_through => at_the_saw.begin()
    :help => show_help()
  }
}

pub fn show_help() { @shows_help = true }

pub view Help() {
  if not @shows_help { return }

  <dialog.Dialog class="help" aria-label="How it works" on.close={@shows_help = false}>
    <header>
      <h2>"How it works"</h2>
      <CloseButton on.close={@shows_help = false}/>
    </header>
    <div class="columns">
      <ol>
        <li>"Chalk a number on each board and enter its length, width and thickness."</li>
        <li>
          "Lay it with its top face up, and paint the flaws. Paint a ragged edge or a bad end as a split."
        </li>
        <li>
          "Roll it over toward you, so that the left end stays on the left, and paint the underside."
        </li>
        <li>
          "List your parts at their finished sizes, and set your allowances. Each is sawn as a blank, which you trim equally at both ends and both edges. A part with one seen face may be turned over to hide a blemish."
        </li>
        <li>
          "Choose a plan. The better one puts more wood into parts, or else keeps more split-free wood in unopened boards, or else leaves more over, or else takes fewer cuts. Unopened boards and leftovers count by volume."
        </li>
      </ol>
      <div>
        <shortcuts.Sheet commands={commands}/>
        <p class="muted">
          "On a face, the arrow keys move the brush and Space paints. Hold Shift for longer steps."
        </p>
      </div>
    </div>
  </dialog.Dialog>
}
