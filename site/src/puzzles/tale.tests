import ../rules/board { Board }
import ../rules/grid { Heading, Pair }
import ../rules/helpers { at }
import ../rules/sight
import ../solver/brute_force { all_solutions }
import ../solver/deduce
import ../solver/scenes { partway_to }

test "every chapter has exactly one solution, and it needs no guess" {
  set_time_limit(5m)
  forest = chapters[each(0..chapters.size)].forest
  solution = deduce.solve(forest) else panic("it needs a guess")
  expect all_solutions(forest) == [Set.of(solution.pairs)]
}

test "a player who has made no mistake is never left without a next step" {
  solution = deduce.solve(chapters[each(0..chapters.size)].forest) else panic("it needs a guess")
  var sheet = partway_to(solution, each(0..8))
  while deduce.next_step(sheet) is some(step) { step.apply(edit sheet) }

  expect sight.is_solved(sheet.board)
}

test "chapter 4's lesson fits its forest" {
  (chapter, witness) = (chapters[3], at("D2"))
  expect chapter.lesson.contains("D2 saw two, and only two of its three ways have room for a pair")
  expect chapter.forest.witness_at(witness)?.report.foxes == 2
  empty = Board(chapter.forest)
  ways = Heading.all.filter(toward => sight.reach(empty, witness, toward) > 1)
  roomy = ways.filter(toward => {
    line =
      List.filled_by(sight.reach(empty, witness, toward), i => witness.step(toward, distance: i))
    line.any(fox => Heading.all.any(heading => empty.refusal(Pair(fox, heading)) is none))
  })

  expect ways == [:north, :south, :west] and roomy == [:north, :west]
}
