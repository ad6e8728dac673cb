// Whether a puzzle that a person has set is Ready: the hints solve it from an empty board, without
// the fallback hint. That one is only for a player who has gone ahead of them.
import ../rules/board { Board }
import ../rules/forest { Forest }
import ../rules/sheet { Sheet }
import ../rules/sight
import ./deduce

pub fn reached_without_fallback(forest: Forest) -> Board {
  claim result.forest == forest
  claim every truth: Board {
    if sight.solves(truth, forest) {
      every pair in result.pairs { truth.pairs.has(pair) }
    }
  }

  claim if sight.is_solved(result) { deduce.needs_no_guess(forest) }

  // There are no hints for a puzzle that the solver can't finish.
  worked = deduce.work_out(forest).sheet.board
  if not sight.is_solved(worked) { return worked }

  // The hints take their steps in another order than the solver, so they have to be tried too.
  var sheet = Sheet(forest)
  while deduce.next_step(sheet) is some(step) {
    invariant every truth: Board {
      if sight.solves(truth, forest) { sheet.is_partway_to(truth) }
    }

    step.apply(edit sheet)
  }

  sheet.board
}

pub fn is_ready(forest: Forest) -> Bool {
  claim if result {
    sight.has_one_solution(forest) and deduce.needs_no_guess(forest)
  }

  sight.is_solved(reached_without_fallback(forest))
}
