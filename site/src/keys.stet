// What the keys do, unless whatever has the focus keeps them.
import widgets/shortcuts { Command }
import ./inputs
import ./panel
import ./world { Input }

// What a key does. The notebook's key sends nothing to the world.
pub type Order = send(Input) | toggle_notebook

pub const commands: List<Command<Order>> = [
  Command { id: :send(:slide(0.5)), label: "Sing higher", keys: "right" },
  Command { id: :send(:slide(-0.5)), label: "Sing lower", keys: "left" },
  Command { id: :send(:slide(0.1)), label: "Sing a little higher", keys: "shift+right" },
  Command { id: :send(:slide(-0.1)), label: "Sing a little lower", keys: "shift+left" },
  Command { id: :send(:sing_out(true)), label: "Sing out", keys: "up" },
  Command { id: :send(:sing_out(false)), label: "Hum", keys: "down" },
  Command { id: :send(:use(:voice)), label: "Sing", keys: "v" },
  Command { id: :send(:use(:scratcher)), label: "Scratch", keys: "s" },
  Command { id: :send(:use(:putty)), label: "Putty", keys: "p" },
  Command { id: :send(:gather), label: "Reassemble", keys: "r" },
  Command { id: :send(:melt), label: "Melt it whole", keys: "m" },
  Command { id: :send(:start_drawing), label: "Draw", keys: "d" },
  Command { id: :send(:undo), label: "Undo a line", keys: "mod+z" },
  Command { id: :send(:cool), label: "Cool the drawing", keys: "c" },
  Command { id: :toggle_notebook, label: "Open or close the notebook", keys: "n" },
]

var listener = shortcuts.Listener()

pub fn press(event: KeyEvent) {
  order = @listener.press(event, commands) else return
  match order {
    :send(input) => inputs.send(input)
    :toggle_notebook => panel.toggle()
  }
}

// A menu or a box that's open takes Escape first. It isn't one of the commands, since it has
// nothing to do while the notebook is closed.
pub fn escape() {
  if panel.is_open { panel.toggle() }
}
