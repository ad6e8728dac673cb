import random
import ../puzzles/tale { chapters }
import ../rules/forest { Report }
import ./brute_force { all_solutions }
import ./hint { hint_for }
import ./scenes { truthful_scene }

expect chapters.all(chapter => is_ready(chapter.forest))

// Hint has its fallback too, so it could in principle finish a puzzle that isn't Ready.
test "of these random puzzles, pressing Hint again and again solves just the Ready ones" {
  var solved = 0
  for seed in 0..1000 {
    forest = truthful_scene(seed).forest
    var sheet = Sheet(forest)
    while hint_for(sheet) is some(next) { next.apply(edit sheet) }

    expect is_ready(forest) == sight.is_solved(sheet.board)
    if is_ready(forest) { solved += 1 }
  }

  expect solved > 30
}

test "a false report never leaves a puzzle ready without its one solution" {
  var rng = random.new(1), refused = 0
  for _ in 0..400 {
    var forest = chapters[rng.below(8)].forest
    liar = rng.choice(forest.witnesses()) else panic("a chapter has no witness")
    forest.set(liar.cell, :witness(Report { foxes: rng.below(5), fled: rng.chance(0.5) }))
    if is_ready(forest) { expect all_solutions(forest).size == 1 } else { refused += 1 }
  }

  expect refused > 200
}
