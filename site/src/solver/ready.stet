// Whether the hints solve a puzzle that a person has set.
import ../rules/board { Board }
import ../rules/forest { Forest }
import ../rules/sheet { Sheet }
import ../rules/sight
import ./deduce

// The pairs that the hints reach from an empty board.
pub fn hinted_board(forest: Forest) -> Board {
  claim result.forest == forest
  claim every truth: Board {
    if sight.solves(truth, forest) {
      every pair in result.pairs { truth.pairs.has(pair) }
    }
  }

  claim if sight.is_solved(result) { deduce.needs_no_guess(forest) }

  // There are no hints for a puzzle that the solver can't finish.
  worked = deduce.work_out(forest).sheet.board
  if not sight.is_solved(worked) { return worked }

  // The hints take their steps in another order than the solver, so they have to be tried too. They
  // get no help from `missed_step`, which is for a player who has gone ahead of them.
  var sheet = Sheet(forest)
  while deduce.next_step(sheet) is some(step) {
    invariant every truth: Board {
      if sight.solves(truth, forest) { sheet.is_partway_to(truth) }
    }

    step.apply(edit sheet)
  }

  sheet.board
}

pub fn is_ready(forest: Forest) -> Bool {
  claim if result {
    sight.has_one_solution(forest) and deduce.needs_no_guess(forest)
  }

  sight.is_solved(hinted_board(forest))
}
