// The keyboard's shortcuts, and the sheet that explains the plate.
import widgets/dialog
import widgets/shortcuts { Command }
import ./studio
import ./tools { Tool }

type Action = pick(Tool) | dab | pause | undo | redo | next | save | help

const commands: List<Command<Action>> = [
  Command { id: :pick(:inject), label: "Inject", keys: "1" },
  Command { id: :pick(:press), label: "Press", keys: "2" },
  Command { id: :pick(:etch), label: "Etch", keys: "3" },
  Command { id: :pick(:seal), label: "Seal", keys: "4" },
  Command { id: :pick(:unseal), label: "Unseal", keys: "5" },
  Command { id: :dab, label: "Use the tool somewhere", keys: "d" },
  Command { id: :pause, label: "Pause or pump", keys: "p" },
  Command { id: :undo, label: "Undo", keys: "mod+z" },
  Command { id: :redo, label: "Redo", keys: "mod+shift+z" },
  Command { id: :next, label: "Next design", keys: "n" },
  Command { id: :save, label: "Save the print", keys: "s" },
  Command { id: :help, label: "Help", keys: "?" },
]

var listener = shortcuts.Listener()
var is_helping = false

pub fn show_help() { @is_helping = true }

pub fn press(event: KeyEvent) {
  chosen = @listener.press(event, commands) else return
  if event.repeat { return }
  match chosen {
    :pick(tool) => studio.choose_tool(tool)
    :dab => studio.dab_somewhere()
    :pause => studio.toggle_pump()
    :undo => studio.undo()
    :redo => studio.redo()
    :next => studio.show_next_design()
    :save => studio.save_picture()
    :help => show_help()
  }
}

pub view Help() {
  if not @is_helping { return }
  <dialog.Dialog aria-label="How it works" on.close={@is_helping = false}>
    // If Close took the focus, a short window would open the sheet at its end.
    <h2 tabindex="-1" autofocus>"How it works"</h2>
    <p>
      "Thin water advances most where the pressure drops fastest, so bumps race ahead and split. "
      "Its colors and rings show when it reached each place."
    </p>
    <p>
      "Each unit of water pushes one unit of syrup out at an open edge. Syrup that's cut off sets "
      "into an island, and the print is finished when nothing has a way out."
    </p>
    <p>
      "The force is how hard the pump pushes, and you can change it at any time. Gentle grows slowly, "
      "with close rings and more syrup between the fingers. Hard grows fast, with wide rings, and "
      "crowds the plate with color."
    </p>
    <p>"Without a mouse, Tab to the plate, aim with the arrows, and press or hold Space."</p>
    <shortcuts.Sheet commands={commands}/>
    <footer><button on.click={@is_helping = false}>"Close"</button></footer>
  </dialog.Dialog>
}
