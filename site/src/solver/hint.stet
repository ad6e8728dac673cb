// What to tell a player who asks for help: a mistake if they've made one, and else the next step.
import ../rules/board { Board }
import ../rules/grid { Cell, Pair }
import ../rules/sheet { Note, Sheet }
import ../rules/sight
import ./deduce { Step }
import ./fallback

pub type Hint = wrong_pair(Pair) | wrong_note(Cell, Note) | step(Step)

// What's called a mistake is on the sheet and is one, and a step comes only when there are none.
spec fn is_right(hint: Hint, sheet: Sheet, solution: Board) -> Bool {
  match hint {
    :wrong_pair(pair) => sheet.board.pairs.has(pair) and not solution.pairs.has(pair)
    :wrong_note(cell, note) =>
      sheet.note_at(cell) == note and (note == :fox) != solution.has_fox(cell)
    :step(step) => sheet.is_partway_to(solution) and step.is_true_of(solution)
  }
}

pub fn hint_for(sheet: Sheet) -> Hint? {
  claim every truth: Board {
    if result is some(hint) and sight.solves(truth, sheet.board.forest) {
      is_right(hint, sheet, truth)
    }
  }

  // Notes don't count toward a win, so they aren't worth a hint afterward.
  claim if sight.is_solved(sheet.board) { result is none }

  // Until then there's always one, whatever is on the sheet. A Puzzle's forest needs no guess.
  claim if deduce.needs_no_guess(sheet.board.forest) and not sight.is_solved(sheet.board) {
    result is not none
  }

  if sight.is_solved(sheet.board) { return none }
  solution = try deduce.solve(sheet.board.forest)
  for pair in sheet.board.pairs {
    if not solution.pairs.has(pair) { return :wrong_pair(pair) }
  }

  for cell in sheet.board.forest.cells() {
    note = sheet.note_at(cell) else continue
    has_fox = solution.pairs.any(pair => pair.fox == cell)
    if has_fox != (note == :fox) { return :wrong_note(cell, note) }
  }

  prove every cell: Cell {
    if sheet.note_at(cell) is some(note) { (note == :fox) == solution.has_fox(cell) }
  }

  prove every truth: Board {
    if sight.solves(truth, sheet.board.forest) { sheet.is_partway_to(truth) }
  } by {
    unfold sheet.is_partway_to(truth)
  }

  // The sheet isn't solved, so it lacks one of the solver's pairs.
  prove any pair in solution.pairs { not sheet.board.pairs.has(pair) } by {
    if sheet.board.pairs.size < solution.pairs.size {
      deduce.an_unfinished_sheet_lacks_a_pair(sheet, solution)
    } else {
      deduce.a_full_sheet_has_every_pair(sheet, solution)
      sight.like_boards_are_solved_alike(sheet.board, solution)
    }
  }

  :step(try (deduce.next_step(sheet) else fallback.missed_step(sheet)))
}

pub fn Hint.apply(self, edit sheet: Sheet) {
  claim sheet.board.forest == old sheet.board.forest

  // Following a hint never costs the player a right pair, or gives them a wrong one.
  claim every truth: Board {
    if is_right(self, old sheet, truth) {
      (every pair in old sheet.board.pairs {
        if truth.pairs.has(pair) { sheet.board.pairs.has(pair) }
      })
        and every pair in sheet.board.pairs {
          truth.pairs.has(pair) or (old sheet).board.pairs.has(pair)
        }
    }
  }

  match self {
    :wrong_pair(pair) => sheet.erase(pair.fox)
    :wrong_note(cell, _) => sheet.erase(cell)
    :step(step) => step.apply(edit sheet)
  }
}
