// A slow search for every solution, which shares no reasoning with the solver.
import ../rules/board { Board }
import ../rules/forest { Forest, Witness }
import ../rules/grid { Cell, Heading, Pair }
import ../rules/sight

pub fn all_solutions(forest: Forest) -> List<Set<Pair>> {
  var board = Board(forest), found = List<Set<Pair>>()
  search(edit board, forest.cells(), forest.witnesses(), edit found)
  found
}

// Tries every way to put the remaining foxes on these squares.
fn search(edit board: Board, cells: [Cell], witnesses: [Witness], edit found: List<Set<Pair>>) {
  if board.pairs.size == board.forest.pair_count {
    if witnesses.all(witness => sight.testimony(board, witness.cell) == witness.report) {
      found.push(Set.of(board.pairs))
    }

    return
  }

  for i, cell in cells {
    if not board.is_open(cell) { continue }
    if witnesses.any(witness => is_hopeless(board, witness, cell)) { return }
    for heading in Heading.all {
      board.add(Pair(cell, heading)) catch _ { continue }
      search(edit board, cells[i + 1..], witnesses, edit found)
      board.remove_at(cell)
    }
  }
}

// Foxes are placed in reading order, so no later creature can stand above the row before `next`.
// A line of sight that lies wholly up there is settled.
fn is_hopeless(board: Board, witness: Witness, next: Cell) -> Bool {
  var seen = 0, unsettled = 0, is_scared = false
  for toward in Heading.all {
    end = witness.cell.step(toward, distance: sight.reach(board, witness.cell, toward))
    last_open = end.step(toward.opposite())
    sighting = sight.sighting(board, witness.cell, toward)
    if last_open != witness.cell and max(last_open.y, witness.cell.step(toward).y) >= next.y - 1 {
      unsettled += 1
    } else if sighting != :no_fox {
      seen += 1
      is_scared = is_scared or sighting == :oncoming_fox
    }
  }

  report = witness.report
  if not (seen <= report.foxes <= seen + unsettled) { return true }
  if report.fled { not is_scared and seen == report.foxes } else { is_scared }
}
