// Why an outlook allows the truth, for as long as all that it has been told is true.
part of outlook

// If each of these items comes from a pair, there are at least as many of the pairs.
proof fn each_needs_a_pair<T: Exact>(
  items: [T],
  is_wanted: fn(T) -> Bool,
  pairs: [Pair],
  is_offered: fn(Pair) -> Bool,
  item_of: fn(Pair) -> T,
) {
  require items.filter(is_wanted).all_distinct(item => item)
  require every item in items {
    if is_wanted(item) {
      any pair in pairs { is_offered(pair) and item_of(pair) == item }
    }
  }

  claim items.count(is_wanted) <= pairs.count(is_offered)

  filter_is(items, is_wanted)
  filter_is(pairs, is_offered)
  pigeonhole(items.filter(is_wanted), item => item, pairs.filter(is_offered).map(item_of))
}

proof fn counts_match<A: Exact, B: Exact>(xs: [A], f: fn(A) -> Bool, ys: [B], g: fn(B) -> Bool) {
  require xs.size == ys.size, every i in 0..xs.size { f(xs[i]) == g(ys[i]) }
  claim xs.count(f) == ys.count(g)

  if xs.size > 0 { counts_match(xs[..xs.size - 1], f, ys[..ys.size - 1], g) }
}

proof fn counts_add_up<T: Exact>(xs: [T], f: fn(T) -> Bool, g: fn(T) -> Bool) {
  require every x in xs { f(x) != g(x) }
  claim xs.count(f) + xs.count(g) == xs.size

  if xs.size > 0 { counts_add_up(xs[..xs.size - 1], f, g) }
}

proof fn a_true_sheet_has_true_squares(sheet: Sheet, truth: Board, cell: Cell) {
  require sheet.is_partway_to(truth)
  claim is_true_of(square_on(sheet, cell), cell, truth)
}

proof fn a_true_sheet_leaves_room(outlook: Outlook, sheet: Sheet, truth: Board, pair: Pair) {
  require sheet.is_partway_to(truth), truth.pairs.has(pair)
  require outlook.square(pair.fox) == square_on(sheet, pair.fox)
  require outlook.square(pair.tiger()) == square_on(sheet, pair.tiger())
  claim outlook.has_or_awaits(pair)

  unfold sheet.is_partway_to(truth)
  prove truth.has_fox(pair.fox) and not truth.has_fox(pair.tiger())
  if sheet.board.pairs.has(pair) {
    prove sheet.board.pair_at(pair.fox) == pair and sheet.board.pair_at(pair.tiger()) == pair
  } else {
    prove sheet.board.is_open(pair.fox) and sheet.board.is_open(pair.tiger())
  }
}

proof fn a_true_sheet_allows_the_truth(outlook: Outlook, sheet: Sheet, truth: Board) {
  spec cells = sheet.board.forest.cells()
  spec found = outlook.squares.count(square => square is :fox(_) | :noted_fox)

  require sheet.is_partway_to(truth), outlook.side == sheet.board.forest.side
  require every i, cell in cells { outlook.squares[i] == square_on(sheet, cell) }
  require outlook.foxes_left == sheet.board.forest.pair_count - found

  claim outlook.allows(truth)
  claim every pair in truth.pairs { sheet.board.pairs.has(pair) or outlook.fits(pair) }

  prove truth.forest == sheet.board.forest by { unfold sheet.is_partway_to(truth) }
  prove every cell: Cell { outlook.square(cell) == square_on(sheet, cell) } by {
    if outlook.has(cell) { prove cells[cell.y * outlook.side + cell.x] == cell }
  }

  prove every cell: Cell { is_true_of(outlook.square(cell), cell, truth) } by {
    a_true_sheet_has_true_squares(sheet, truth, cell)
  }

  prove every pair in truth.pairs { outlook.has_or_awaits(pair) } by {
    a_true_sheet_leaves_room(outlook, sheet, truth, pair)
  }

  found_foxes_are_real(outlook, cells, truth)
  prove outlook.allows(truth) by { unfold outlook.allows(truth) }
  prove every pair in truth.pairs {
    if not sheet.board.pairs.has(pair) { outlook.fits(pair) }
  } by {
    a_missing_pair_fits(outlook, pair, truth)
  }
}

proof fn found_foxes_are_real(outlook: Outlook, cells: [Cell], truth: Board) {
  require cells.size == outlook.squares.size
  require every i, cell in cells { outlook.has(cell) and i == cell.y * outlook.side + cell.x }
  require every cell: Cell { is_true_of(outlook.square(cell), cell, truth) }
  claim outlook.squares.count(square => square is :fox(_) | :noted_fox)
      + truth.pairs.count(pair => outlook.is_unknown(pair.fox))
    <= truth.pairs.size

  counts_match(
    outlook.squares,
    square => square is :fox(_) | :noted_fox,
    cells,
    cell => outlook.square(cell) is :fox(_) | :noted_fox,
  )
  each_needs_a_pair(
    cells,
    cell => outlook.square(cell) is :fox(_) | :noted_fox,
    truth.pairs,
    pair => not outlook.is_unknown(pair.fox),
    pair => pair.fox,
  )
  counts_add_up(
    truth.pairs,
    pair => outlook.is_unknown(pair.fox),
    pair => not outlook.is_unknown(pair.fox),
  )
}

proof fn a_true_pair_keeps_the_truth(was: Outlook, now: Outlook, pair: Pair, truth: Board) {
  require was.allows(truth), truth.pairs.has(pair), now.side == was.side
  require now.foxes_left == was.foxes_left - Int(was.is_unknown(pair.fox))
  require if was.has(pair.fox) and was.has(pair.tiger()) {
    now.square(pair.fox) == :fox(pair.heading)
      and now.square(pair.tiger()) == :blocked
      and every cell: Cell { pair.covers(cell) or now.square(cell) == was.square(cell) }
  }

  claim now.allows(truth)

  prove was.has(pair.fox) and was.has(pair.tiger())

  if truth.pairs.find(pair) is some(at) {
    count_differs_at(
      truth.pairs,
      at,
      other => was.is_unknown(other.fox),
      other => now.is_unknown(other.fox),
    )
  }

  unfold now.allows(truth)
}

proof fn a_true_note_keeps_the_truth(was: Outlook, now: Outlook, noted: Cell, truth: Board) {
  require was.allows(truth), was.is_unknown(noted), not truth.has_fox(noted)
  require now.side == was.side, now.foxes_left == was.foxes_left
  require every cell: Cell {
    now.square(cell) == if cell == noted { :no_fox } else { was.square(cell) }
  }

  claim now.allows(truth)

  count_same(truth.pairs, pair => was.is_unknown(pair.fox), pair => now.is_unknown(pair.fox))
}
