// Adds witnesses to a draft until it's ready.
import ../rules/grid { Cell }
import ../solver/deduce
import ./appraisal { is_ready }
import ./draft { Draft }

// It's the maker's draft, with nothing changed but for witnesses on its empty grass.
spec fn only_adds_witnesses(fuller: Draft, draft: Draft) -> Bool {
  fuller.side() == draft.side() and fuller.board.pairs == draft.board.pairs and every cell: Cell {
    fuller.fixture(cell) == draft.fixture(cell)
      or (draft.board.is_open(cell) and fuller.fixture(cell) == :witness)
  }
}

// Nothing has changed, except that some of these squares have been emptied.
spec fn only_removes(fewer: Draft, draft: Draft, cells: [Cell]) -> Bool {
  fewer.side() == draft.side() and fewer.board.pairs == draft.board.pairs and every cell: Cell {
    fewer.fixture(cell) == draft.fixture(cell) or (cells.has(cell) and fewer.fixture(cell) is none)
  }
}

spec fn is_spare(cell: Cell, draft: Draft) -> Bool {
  draft.fixture(cell) == :witness and is_ready(draft.with_fixture(cell, none))
}

pub fn with_witnesses(draft: Draft) -> Draft? {
  claim (result is not none) == (is_ready(draft) or is_ready(crowded(draft)))
  claim if result is some(fuller) { is_ready(fuller) and only_adds_witnesses(fuller, draft) }
  claim if result is some(fuller) {
    every cell: Cell { not (draft.board.is_open(cell) and is_spare(cell, fuller)) }
  }

  if is_ready(draft) { return draft }
  var fuller = crowded(draft)
  if not is_ready(fuller) { return none }

  // A witness right beside a fox gives him away, so those are the first to go.
  added = empty_squares(draft).sorted_by(cell => not is_beside_fox(draft, cell))

  // The solver is much quicker than `is_ready`, and nearly always agrees with it.
  proposed = thinned_by_solver(fuller, added)
  if is_ready(proposed) { fuller = proposed }

  // A witness also blocks the view, so one that was needed may be spare once another has gone.
  loop {
    invariant is_ready(fuller) and only_adds_witnesses(fuller, draft)

    if not drop_spares(edit fuller, added) { return fuller }
  }
}

fn empty_squares(draft: Draft) -> List<Cell> {
  claim every cell: Cell { result.has(cell) == draft.board.is_open(cell) }

  draft.board.forest.cells().filter(cell => draft.board.is_open(cell))
}

fn is_beside_fox(draft: Draft, cell: Cell) -> Bool {
  draft.board.pairs.any(pair => (pair.fox.x - cell.x).abs() + (pair.fox.y - cell.y).abs() == 1)
}

// The draft with a witness on every empty square.
fn crowded(draft: Draft) -> Draft {
  claim only_adds_witnesses(result, draft)
  claim every cell: Cell {
    if draft.board.is_open(cell) { result.fixture(cell) == :witness }
  }

  var crowd = copy draft
  cells = empty_squares(draft)
  for i, cell in cells {
    invariant every done in cells[..i] { crowd.fixture(done) == :witness }

    crowd = crowd.with_fixture(cell, :witness)
  }

  crowd
}

fn thinned_by_solver(take draft: Draft, cells: [Cell]) -> Draft {
  claim only_removes(result, draft, cells)

  for cell in cells {
    fewer = draft.with_fixture(cell, none)
    if deduce.needs_no_guess(fewer.board.forest) { draft = fewer }
  }

  draft
}

// Goes once through the witnesses on these squares, and says whether any was spare.
fn drop_spares(edit draft: Draft, cells: [Cell]) -> Bool {
  proved require is_ready(draft)
  claim is_ready(draft) and only_removes(draft, old draft, cells)
  claim result or every cell in cells { not is_spare(cell, draft) }

  var has_dropped = false
  for i, cell in cells {
    invariant is_ready(draft) and only_removes(draft, old draft, cells)
    invariant has_dropped or every done in cells[..i] { not is_spare(done, draft) }

    if draft.fixture(cell) != :witness { continue }
    fewer = draft.with_fixture(cell, none)
    if is_ready(fewer) { (draft, has_dropped) = (fewer, true) }
  }

  has_dropped
}
