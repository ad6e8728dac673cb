// Looks for a second solution by trial and error, which the hints never use.
import ../rules/board { Board }
import ../rules/forest { Witness }
import ../rules/grid { Cell, Heading, Pair }
import ../rules/sheet { Sheet }
import ../rules/sight
import ./deduce { leads_to }
import ./outlook { Outlook }

pub type Finding = another(Board) | no_other | gave_up

// It solves the same puzzle as `known`, with a pair that `known` doesn't have.
pub spec fn is_another(board: Board, known: Board) -> Bool {
  sight.solves(board, known.forest) and any pair in board.pairs { not known.pairs.has(pair) }
}

// `limit` is how many positions it may try.
pub fn find_another(known: Board, limit: Size?) -> Finding {
  claim match result {
    :another(other) => is_another(other, known)
    :no_other => every other: Board { not is_another(other, known) }
    :gave_up => limit is not none
  }

  var tries_left = limit
  explore(deduce.work_out(known.forest).sheet, known, known.forest.witnesses(), edit tries_left)
}

fn explore(sheet: Sheet, known: Board, witnesses: [Witness], edit tries_left: Size?) -> Finding {
  proved require sheet.board.forest == known.forest
  proved require every witness in witnesses { known.forest.has_witness(witness) }
  claim (tries_left is none) == (old tries_left is none)
  claim match result {
    :another(other) => is_another(other, known)
    :no_other => every other: Board { not (leads_to(sheet, other) and is_another(other, known)) }
    :gave_up => tries_left is not none
  }

  if tries_left is some(tries) {
    if tries == 0 { return :gave_up }
    tries_left = tries - 1
  }

  board = sheet.board
  if board.pairs.size == board.forest.pair_count {
    prove every other: Board {
      if leads_to(sheet, other) and is_another(other, known) { is_another(board, known) }
    } by {
      deduce.a_full_sheet_has_every_pair(sheet, other)
      sight.like_boards_are_solved_alike(board, other)
    }

    is_new = board.pairs.any(pair => not known.pairs.has(pair))
    return if is_new and sight.is_solved(board) { :another(board) } else { :no_other }
  }

  // Another solution is usually much like the known one, so what agrees with that goes first.
  choices = branches(sheet, witnesses).sorted_by(next => disagreements(next, known))
  for i, next in choices {
    invariant every done in choices[..i] {
      every other: Board { not (leads_to(done, other) and is_another(other, known)) }
    }

    finding = explore(next, known, witnesses, edit tries_left)
    if finding is not :no_other { return finding }
  }

  :no_other
}

fn disagreements(sheet: Sheet, known: Board) -> Int {
  sheet.board.pairs.count(pair => not known.pairs.has(pair))
    + known.pairs.count(pair => sheet.notes.get(pair.fox) == :no_fox)
}

// The sheet with one more square decided, in each way that it could be.
fn branches(sheet: Sheet, witnesses: [Witness]) -> List<Sheet> {
  proved require sheet.board.pairs.size < sheet.board.forest.pair_count
  proved require every witness in witnesses { sheet.board.forest.has_witness(witness) }
  claim every next in result { next.board.forest == sheet.board.forest }
  claim every truth: Board {
    if leads_to(sheet, truth) {
      any next in result { leads_to(next, truth) }
    }
  }

  outlook = Outlook(sheet)
  prove every truth: Board {
    if leads_to(sheet, truth) {
      any pair in truth.pairs { sheet.board.forest.has(pair.fox) and outlook.fits(pair) }
    }
  } by {
    unfold sheet.is_partway_to(truth)
    deduce.an_unfinished_sheet_lacks_a_pair(sheet, truth)
  }

  if outlook.objection(witnesses) is not none { return [] }
  cell = square_to_try(sheet.board, outlook, witnesses) else return []
  var sheets = outlook.pairs_from(cell).map(pair => with_pair(sheet, pair))
  if sheet.note_at(cell) != :fox { sheets.push(with_no_fox(sheet, cell)) }
  sheets
}

fn with_pair(take sheet: Sheet, pair: Pair) -> Sheet {
  claim result.board.forest == sheet.board.forest
  claim every truth: Board {
    if sheet.is_partway_to(truth) and truth.pairs.has(pair) { result.is_partway_to(truth) }
  } by {
    unfold sheet.is_partway_to(truth)
    unfold result.is_partway_to(truth)
  }

  sheet.place(pair) catch _ { panic("a pair that fits was refused") }
  sheet
}

fn with_no_fox(take sheet: Sheet, cell: Cell) -> Sheet {
  claim result.board.forest == sheet.board.forest
  claim every truth: Board {
    if sheet.is_partway_to(truth) and not truth.has_fox(cell) { result.is_partway_to(truth) }
  }

  sheet.set_note(cell, :no_fox)
  sheet
}

// A wrong guess shows soonest near a witness that has seen too little, and has few places to look.
fn square_to_try(board: Board, outlook: Outlook, witnesses: [Witness]) -> Cell? {
  claim if result is some(cell) {
    not outlook.pairs_from(cell).is_empty()
  } else {
    every pair: Pair { not (board.forest.has(pair.fox) and outlook.fits(pair)) }
  }

  views = witnesses
    .filter(witness => has_seen_too_little(board, witness))
    .map(witness => Heading.all.flat_map(toward => outlook.line(witness.cell, toward)))
  narrowest = views.min_by(cells => cells.size) else []
  (narrowest + board.forest.cells()).first_where(cell => not outlook.pairs_from(cell).is_empty())
}

fn has_seen_too_little(board: Board, witness: Witness) -> Bool {
  seen = sight.testimony(board, witness.cell)
  seen.foxes < witness.report.foxes or (witness.report.fled and not seen.fled)
}
