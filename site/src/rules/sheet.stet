// A puzzle that's being worked on: the pairs placed so far, and the pencil notes.
import ./board { Board, are_apart, is_on_grass }
import ./forest { Forest }
import ./grid { Cell, Pair }

// A square with no fox may still hold a tiger.
pub type Note = fox | no_fox

pub type Sheet { pub readonly board: Board, pub readonly notes: Map<Cell, Note> }
  // No move changes a tree, a report or the number of pairs to find.
  claim every method { @board.forest == old @board.forest }
  // A move that leaves the same pairs doesn't reorder them, which would cost the player their Redo.
  claim every method {
    if every pair: Pair { @board.pairs.has(pair) == (old @board.pairs).has(pair) } {
      @board.pairs == old @board.pairs
    }
  }

pub fn Sheet.new(take forest: Forest) -> Sheet {
  claim result.board.forest == forest and result.board.pairs.is_empty() and result.notes.size == 0

  Sheet { board: Board(forest), notes: Map() }
}

pub fn Sheet.of(take board: Board) -> Sheet {
  claim result.board == board and result.notes.size == 0

  Sheet { board, notes: Map() }
}

// A note under a creature is hidden, and comes back if the pair is taken away.
pub fn Sheet.note_at(self, cell: Cell) -> Note? {
  if @board.is_open(cell) { @notes.get(cell) } else { none }
}

// Every pair and note that shows on the sheet is true of that board.
pub spec fn Sheet.is_partway_to(self, truth: Board) -> Bool {
  opaque

  truth.forest == @board.forest
    and (every pair in @board.pairs { truth.pairs.has(pair) })
    and every cell: Cell {
      if @note_at(cell) is some(note) { (note == :fox) == truth.has_fox(cell) }
    }
}

// The pair is on grass and clear of the others, and it's either a turn or a pair that's still to
// be placed. Notes have no say in it.
spec fn has_room_for(board: Board, pair: Pair) -> Bool {
  is_turn = any other in board.pairs { other.fox == pair.fox }
  is_on_grass(pair, board.forest)
    and (every other in board.pairs { other.fox == pair.fox or are_apart(pair, other) })
    and (is_turn or board.pairs.size < board.forest.pair_count)
}

// Adds the pair. If a fox is already on that square, he turns to the new heading.
pub fn Sheet.place(edit self, pair: Pair) {
  claim succeeds == has_room_for(old @board, pair)

  // The page dims just the arrows that would be refused.
  claim succeeds == (old self).can_place(pair)

  // A turn that's refused doesn't cost the player the pair.
  claim if fails { identical(self, old self) } else { @board.pairs.has(pair) }
  claim every other in old @board.pairs { other.fox == pair.fox or @board.pairs.has(other) }
  claim every other in @board.pairs { other == pair or (old @board.pairs).has(other) }
  claim identical(@notes, old @notes)

  if @board.pairs.has(pair) { return }
  var changed = without_fox(@board, pair.fox)
  changed.add(pair)
  @board = changed
}

pub fn Sheet.can_place(self, pair: Pair) -> Bool {
  claim result == has_room_for(@board, pair)

  without_fox(@board, pair.fox).refusal(pair) is none
}

fn without_fox(take board: Board, cell: Cell) -> Board {
  claim result.forest == board.forest
  claim every pair: Pair {
    result.pairs.has(pair) == (board.pairs.has(pair) and pair.fox != cell)
  }

  claim result.pairs.size == board.pairs.size - Int(any pair in board.pairs { pair.fox == cell })

  if board.pairs.any(pair => pair.fox == cell) { board.remove_at(cell) }
  board
}

pub fn Sheet.set_note(edit self, cell: Cell, note: Note?) {
  claim @board == old @board
  claim every other: Cell {
    @notes.get(other)
      == if other == cell and @board.is_open(cell) { note } else { (old @notes).get(other) }
  }

  if not @board.is_open(cell) { return }
  if note is some(written) { @notes[cell] = written } else { _ = @notes.swap_remove(cell) }
}

// Writes a note along a stroke, or rubs it out if the first square has it already. The rest of the
// stroke leaves the other kind of note alone.
pub fn Sheet.toggle_notes(edit self, stroke: [Cell], note: Note) {
  claim @board == old @board
  claim every other: Cell {
    stroke.has(other) or @notes.get(other) == (old @notes).get(other)
  }

  first = stroke.first() else return
  written: Note? = if @note_at(first) == note { none } else { note }
  for cell in stroke {
    if cell == first or (@note_at(cell) else note) == note { @set_note(cell, written) }
  }
}

pub fn Sheet.cycle_note(edit self, cell: Cell) {
  claim @board == old @board
  claim every other: Cell {
    other == cell or @notes.get(other) == (old @notes).get(other)
  }

  next: Note? = match @note_at(cell) {
    none => :no_fox
    some(:no_fox) => :fox
    some(:fox) => none
  }

  @set_note(cell, next)
}

// Takes away what shows on a square, whether that's a pair or a note.
pub fn Sheet.erase(edit self, cell: Cell) {
  claim every pair in @board.pairs { (old @board.pairs).has(pair) and not pair.covers(cell) }
  claim every pair in old @board.pairs { pair.covers(cell) or @board.pairs.has(pair) }
  claim every other: Cell {
    @notes.get(other)
      == if other == cell and (old @board).is_open(cell) { none } else { (old @notes).get(other) }
  }

  if @board.is_open(cell) { @set_note(cell, none) } else { @board.remove_at(cell) }
}
