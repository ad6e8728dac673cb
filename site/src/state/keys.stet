// Playing by keyboard.
import widgets/shortcuts { Command }
import ../rules/grid { Cell, Heading, Pair }
import ./desk
import ./hand { Tool }
import ./hints
import ./judge

pub type Order = pick_up(Tool) | undo | redo | hint | cancel

const playing_commands: List<Command<Order>> = [
  Command { id: :pick_up(:pair), label: "Pair tool", keys: "1" },
  Command { id: :pick_up(:fox), label: "Fox here tool", keys: "2" },
  Command { id: :pick_up(:no_fox), label: "No fox tool", keys: "3" },
  Command { id: :undo, label: "Undo", keys: "mod+z" },
  Command { id: :redo, label: "Redo", keys: "mod+shift+z" },
  Command { id: :hint, label: "Hint", keys: "h" },
  Command { id: :cancel, label: "Put away arrows and hints", keys: "escape" },
]

const making_commands: List<Command<Order>> = [
  Command { id: :pick_up(:pair), label: "Pair tool", keys: "1" },
  Command { id: :pick_up(:witness), label: "Witness tool", keys: "2" },
  Command { id: :pick_up(:tree), label: "Tree tool", keys: "3" },
  Command { id: :undo, label: "Undo", keys: "mod+z" },
  Command { id: :redo, label: "Redo", keys: "mod+shift+z" },
  Command { id: :cancel, label: "Put away arrows and the other solution", keys: "escape" },
]

pub live commands = if desk.is_making { making_commands } else { playing_commands }

var listener = shortcuts.Listener()
var last_focused = Cell(0, 0)

// The one square that Tab stops at.
pub live cursor = if desk.forest.has(@last_focused) { @last_focused } else { Cell(0, 0) }

pub fn note_focus(cell: Cell) {
  @last_focused = cell
  hand.listen(cell)
}

pub fn focus(cell: Cell) {
  if desk.forest.has(cell) { Window.focus("square-{cell.x}-{cell.y}") }
}

pub fn press_anywhere(event: KeyEvent) {
  if event.in_text_field { return }
  order = @listener.press(event, @commands) else return
  if event.repeat and order is not :undo | :redo { return }
  match order {
    :pick_up(tool) => hand.pick_up(tool)
    :undo => desk.undo()
    :redo => desk.redo()
    :hint => hints.ask()
    :cancel => {
      hand.let_go()
      if desk.is_making { judge.show_other(false) } else { hints.dismiss() }
    }
  }
}

pub fn press_on(cell: Cell, event: KeyEvent) {
  if event.ctrl or event.meta or event.alt { return }
  if event.repeat and not event.key.starts_with("Arrow") { return }
  match event.key {
    "ArrowUp" => steer(cell, :north, event)
    "ArrowRight" => steer(cell, :east, event)
    "ArrowDown" => steer(cell, :south, event)
    "ArrowLeft" => steer(cell, :west, event)
    "f" | "F" => desk.toggle_notes([cell], :fox)
    "x" | "X" => desk.toggle_notes([cell], :no_fox)
    "Backspace" | "Delete" => desk.erase(cell)
    else => return
  }

  event.prevent_default()
}

fn steer(cell: Cell, heading: Heading, event: KeyEvent) {
  if event.shift or hand.aiming == cell {
    if not event.repeat { hand.choose(Pair(cell, heading)) }
  } else {
    focus(cell.step(heading))
  }
}
