// A puzzle that's being worked on: the pairs placed so far, and the pencil notes.
import ./board { Board }
import ./forest { Forest }
import ./grid { Cell, Pair }

// A square with no fox may still hold a tiger.
pub type Note = fox | no_fox

pub type Sheet { pub readonly board: Board, pub readonly notes: Map<Cell, Note> }

pub fn Sheet.new(take forest: Forest) -> Sheet { Sheet { board: Board(forest), notes: Map() } }

// A note under a creature is hidden, and comes back if the pair is taken away.
pub fn Sheet.note_at(self, cell: Cell) -> Note? {
  if @board.is_open(cell) { @notes.get(cell) } else { none }
}

// Adds the pair. If a fox is already on that square, he turns to the new heading.
pub fn Sheet.place(edit self, pair: Pair) {
  // A turn that's refused doesn't cost the player the pair.
  claim if fails { identical(self, old self) } else { @board.pairs.has(pair) }
  claim every other in old @board.pairs { other.fox == pair.fox or @board.pairs.has(other) }

  var changed = without_fox(@board, pair.fox)
  changed.add(pair)
  @board = changed
}

pub fn Sheet.can_place(self, pair: Pair) -> Bool {
  without_fox(@board, pair.fox).refusal(pair) is none
}

fn without_fox(take board: Board, cell: Cell) -> Board {
  if board.pairs.any(pair => pair.fox == cell) { board.remove_at(cell) }
  board
}

pub fn Sheet.set_note(edit self, cell: Cell, note: Note?) {
  if not @board.is_open(cell) { return }
  if note is some(written) { @notes[cell] = written } else { _ = @notes.swap_remove(cell) }
}

// Writes a note along a stroke, or rubs it out if the first square has it already. The rest of the
// stroke leaves the other kind of note alone.
pub fn Sheet.toggle_notes(edit self, stroke: [Cell], note: Note) {
  first = stroke.first() else return
  written: Note? = if @note_at(first) == note { none } else { note }
  for cell in stroke {
    if cell == first or (@note_at(cell) else note) == note { @set_note(cell, written) }
  }
}

pub fn Sheet.cycle_note(edit self, cell: Cell) {
  next: Note? = match @note_at(cell) {
    none => :no_fox
    some(:no_fox) => :fox
    some(:fox) => none
  }

  @set_note(cell, next)
}

// Takes away what shows on a square, whether that's a pair or a note.
pub fn Sheet.erase(edit self, cell: Cell) {
  if @board.is_open(cell) { @set_note(cell, none) } else { @board.remove_at(cell) }
}
