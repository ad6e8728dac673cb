// Facts about a sheet that's partway to a solution.
part of deduce

// Taking other pairs off a board can't hide this one.
proof fn a_placed_pair_stays_in_view(
  sheet: Sheet,
  from: Cell,
  toward: Heading,
  pair: Pair,
  truth: Board,
) {
  require sheet.is_partway_to(truth), sheet.board.pairs.has(pair)
  require truth.forest.has(from), sight.fox_in_view(truth, from, toward) == pair
  claim sheet.board.forest.has(from) and sight.fox_in_view(sheet.board, from, toward) == pair

  prove every cell: Cell {
    if truth.is_open(cell) { sheet.board.is_open(cell) }
  }

  prove sight.reach(sheet.board, from, toward) == sight.reach(truth, from, toward)
}

proof fn an_unexplained_fright_is_a_missing_pair(sheet: Sheet, witness: Witness, truth: Board) {
  require sheet.is_partway_to(truth), sight.bears_out(truth, witness), witness.report.fled
  require sheet.board.forest.has(witness.cell), not sight.testimony(sheet.board, witness.cell).fled
  claim any pair in truth.pairs {
    not sheet.board.pairs.has(pair) and frightens(pair, witness.cell, truth)
  }

  prove every toward: Heading {
    if sight.sighting(truth, witness.cell, toward) == :oncoming_fox {
      any pair in truth.pairs {
        not sheet.board.pairs.has(pair) and frightens(pair, witness.cell, truth)
      }
    }
  } by {
    if sight.fox_in_view(truth, witness.cell, toward) is some(pair) {
      if sheet.board.pairs.has(pair) {
        a_placed_pair_stays_in_view(sheet, witness.cell, toward, pair, truth)
      }

      prove frightens(pair, witness.cell, truth) and not sheet.board.pairs.has(pair)
    }
  }
}

pub proof fn a_full_sheet_has_every_pair(sheet: Sheet, truth: Board) {
  require sheet.is_partway_to(truth), sheet.board.pairs.size == truth.pairs.size
  claim every pair: Pair { truth.pairs.has(pair) == sheet.board.pairs.has(pair) }

  pigeonhole(sheet.board.pairs, pair => pair, truth.pairs)
}

pub proof fn an_unfinished_sheet_lacks_a_pair(sheet: Sheet, truth: Board) {
  require sheet.board.pairs.size < truth.pairs.size
  claim any pair in truth.pairs { not sheet.board.pairs.has(pair) }

  if every pair in truth.pairs { sheet.board.pairs.has(pair) } {
    pigeonhole(truth.pairs, pair => pair, sheet.board.pairs)
  }
}
