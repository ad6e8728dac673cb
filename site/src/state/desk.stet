// What the squares, buttons and keys act on: the draft while it's open, and else the puzzle.
import ../rules/board { Refusal }
import ../rules/grid { Cell, Pair }
import ../rules/sheet { Note }
import ./address
import ./game
import ./maker

pub live is_making = address.is_making

pub live sheet = if @is_making { maker.current.sheet() } else { game.sheet }
pub live board = @sheet.board
pub live forest = @board.forest

pub live is_growing = not @is_making and game.is_growing
pub live is_blank = if @is_making { maker.is_blank } else { game.is_blank }
pub live can_undo = if @is_making { maker.history.can_undo() } else { game.history.can_undo() }
pub live can_redo = if @is_making { maker.history.can_redo() } else { game.history.can_redo() }

pub fn place(pair: Pair) -> ignorable Bool {
  if @is_making { maker.place(pair) } else { game.place(pair) }
}

pub fn refuse(refusal: Refusal) {
  if @is_making { maker.refuse(refusal) } else { game.refuse(refusal) }
}

pub fn erase(cell: Cell) {
  if @is_making { maker.erase(cell) } else { game.erase(cell) }
}

pub fn clear() {
  if @is_making { maker.clear() } else { game.clear() }
}

pub fn undo() {
  if @is_making { maker.undo_change() } else { game.undo_move() }
}

pub fn redo() {
  if @is_making { maker.redo_change() } else { game.redo_move() }
}

// A draft has no notes.
pub fn toggle_notes(stroke: [Cell], note: Note) {
  if not @is_making { game.toggle_notes(stroke, note) }
}

pub fn cycle_note(cell: Cell) {
  if not @is_making { game.cycle_note(cell) }
}
