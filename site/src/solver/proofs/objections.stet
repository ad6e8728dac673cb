// Why nobody objects to an outlook that allows a solution.
part of outlook

proof fn a_missing_pair_fits(outlook: Outlook, pair: Pair, truth: Board) {
  require outlook.allows(truth), truth.pairs.has(pair), outlook.square(pair.fox) is not :fox(_)
  claim outlook.fits(pair)

  unfold outlook.allows(truth)
  count_range(truth.pairs, other => outlook.is_unknown(other.fox))
}

proof fn a_noted_fox_fits(outlook: Outlook, cell: Cell, truth: Board) {
  require outlook.allows(truth), outlook.square(cell) == :noted_fox
  claim any pair in truth.pairs { pair.fox == cell and outlook.fits(pair) }
}

proof fn true_sight_is_possible(outlook: Outlook, from: Cell, toward: Heading, truth: Board) {
  require outlook.allows(truth), truth.forest.has(from)
  claim outlook.side == truth.forest.side
  claim outlook.may_reach(from, toward, sight.reach(truth, from, toward))
}

// The prospect has room for what's really seen, and a fox that it doesn't end at is a new one.
spec fn comes_true(outlook: Outlook, prospect: Prospect, seen: Pair?, toward: Heading) -> Bool {
  pair = seen else return prospect.may_miss
  (if pair.heading == toward.opposite() { prospect.may_scare } else { prospect.may_pass })
    and (prospect.ends_at_found_fox or outlook.is_unknown(pair.fox))
}

proof fn the_first_thing_is_foreseen(
  outlook: Outlook,
  prospect: Prospect,
  end: Cell,
  toward: Heading,
  truth: Board,
) {
  require outlook.allows(truth), outlook.is_foreseen(prospect, end, toward), not truth.is_open(end)
  require every pair in truth.pairs { not pair.covers(end.step(toward, distance: -1)) }
  claim comes_true(outlook, prospect, truth.pairs.first_where(pair => pair.fox == end), toward)

  if truth.pair_at(end) is some(pair) {
    prove outlook.has_or_awaits(pair) by { unfold outlook.allows(truth) }
    if outlook.square(pair.fox) is not :fox(_) { a_missing_pair_fits(outlook, pair, truth) }
    if pair.fox == end {
      prove pair.heading != toward and Pair(end, pair.heading) == pair
      prove truth.pairs.first_where(other => other.fox == end) == pair
    } else {
      prove pair.heading != toward.opposite() and Pair(end.step(pair.heading), pair.heading) == pair
      prove not truth.has_fox(end)
      prove prospect.may_miss
    }
  } else {
    prove is_true_of(outlook.square(end), end, truth) by { unfold outlook.allows(truth) }
    prove outlook.square(end) == :blocked
  }
}

proof fn a_line_comes_true(
  outlook: Outlook,
  prospect: Prospect,
  from: Cell,
  toward: Heading,
  truth: Board,
) {
  require outlook.allows(truth), truth.forest.has(from), not truth.forest.is_grass(from)
  require outlook.foresees_line(prospect, from, toward)
  claim comes_true(outlook, prospect, sight.fox_in_view(truth, from, toward), toward)

  distance = sight.reach(truth, from, toward)
  end = from.step(toward, distance: distance)
  true_sight_is_possible(outlook, from, toward, truth)
  prove outlook.is_foreseen(prospect, end, toward) by {
    unfold outlook.foresees_line(prospect, from, toward)
  }

  nearer = from.step(toward, distance: distance - 1)
  prove end.step(toward, distance: -1) == nearer
  prove nearer == from or truth.is_open(nearer)
  the_first_thing_is_foreseen(outlook, prospect, end, toward, truth)
}

spec fn direction(from: Cell, to: Cell) -> Heading {
  if to.y < from.y { return :north }
  if to.y > from.y { return :south }
  if to.x > from.x { :east } else { :west }
}

spec fn is_new_fox(outlook: Outlook, seen: Pair?) -> Bool {
  seen is some(pair) and outlook.is_unknown(pair.fox)
}

// No fox is seen along two of a witness's lines.
proof fn new_foxes_are_enough(outlook: Outlook, from: Cell, seen: [Pair?], truth: Board) {
  require outlook.allows(truth), seen.size == 4
  require every i in 0..4 {
    if seen[i] is some(pair) {
      truth.pairs.has(pair) and direction(from, pair.fox) == Heading.all[i]
    }
  }

  claim seen.count(it => is_new_fox(outlook, it)) <= outlook.foxes_left

  each_needs_a_pair(
    seen,
    it => is_new_fox(outlook, it),
    truth.pairs,
    pair => outlook.is_unknown(pair.fox),
    pair => some(pair),
  )
}

proof fn true_lines_have_no_fault(
  outlook: Outlook,
  lines: [Prospect],
  seen: [Pair?],
  report: Report,
) {
  require lines.size == 4, seen.size == 4
  require every i in 0..4 { comes_true(outlook, lines[i], seen[i], Heading.all[i]) }
  require report.foxes == seen.count(it => it is not none)
  require report.fled == any i in 0..4 { seen[i]?.heading == Heading.all[i].opposite() }
  require seen.count(it => is_new_fox(outlook, it)) <= outlook.foxes_left
  claim fault_in(lines, report, outlook.foxes_left) is none

  prove lines == [lines[0], lines[1], lines[2], lines[3]]
  prove seen == [seen[0], seen[1], seen[2], seen[3]]
}

proof fn the_truth_has_no_fault(
  outlook: Outlook,
  lines: [Prospect],
  witness: Witness,
  truth: Board,
) {
  require outlook.allows(truth), sight.bears_out(truth, witness), lines.size == 4
  require every i in 0..4 {
    outlook.foresees_line(lines[i], witness.cell, Heading.all[i])
  }

  claim fault_in(lines, witness.report, outlook.foxes_left) is none

  from = witness.cell
  seen = [
    sight.fox_in_view(truth, from, :north),
    sight.fox_in_view(truth, from, :east),
    sight.fox_in_view(truth, from, :south),
    sight.fox_in_view(truth, from, :west),
  ]
  prove every i in 0..4 { seen[i] == sight.fox_in_view(truth, from, Heading.all[i]) }
  prove every i in 0..4 { comes_true(outlook, lines[i], seen[i], Heading.all[i]) } by {
    a_line_comes_true(outlook, lines[i], from, Heading.all[i], truth)
  }

  new_foxes_are_enough(outlook, from, seen, truth)
  true_lines_have_no_fault(outlook, lines, seen, witness.report)
}
