import ./brute_force { all_solutions }

const small = Recipe { side: 5, pairs: 3, witnesses: 5, trees: 3, polish: 20 }

test "a grown forest follows its recipe, and has one solution" {
  forest = grow(small, each(0..40))
  expect forest.side == 5 and forest.pair_count == 3 and forest.witnesses().size == 5
  expect forest.cells().count(cell => forest.tile(cell) == :tree) == 3
  expect forest.witnesses().any(witness => witness.report.fled)
  solution = deduce.solve(forest) else panic("it needs a guess")
  expect all_solutions(forest) == [Set.of(solution.pairs)]
}

expect grow(small, 7) == grow(small, 7)
expect grow(small, 7) != grow(small, 8)
