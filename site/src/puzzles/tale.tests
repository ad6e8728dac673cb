import ../rules/sight
import ../solver/brute_force { all_solutions }
import ../solver/deduce
import ../solver/scenes { partway_to }

test "every chapter has exactly one solution, and it needs no guess" {
  set_time_limit(5m)
  forest = chapters[each(0..chapters.size)].forest
  solution = deduce.solve(forest) else panic("it needs a guess")
  expect all_solutions(forest) == [Set.of(solution.pairs)]
}

test "a player who has made no mistake is never left without a next step" {
  solution = deduce.solve(chapters[each(0..chapters.size)].forest) else panic("it needs a guess")
  var sheet = partway_to(solution, each(0..8))
  while deduce.next_step(sheet) is some(step) { step.apply(edit sheet) }

  expect sight.is_solved(sheet.board)
}
