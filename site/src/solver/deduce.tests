import ../rules/helpers { at, pair }
import ./brute_force { all_solutions }
import ./scenes { large_scene, partway_to, truthful_scene }

test "every step from a true sheet is true" (scene_seed: u32, sheet_seed: u32) {
  truth = if each(false, true) { large_scene(scene_seed) } else { truthful_scene(scene_seed) }
  var sheet = partway_to(truth, sheet_seed)
  while next_step(sheet) is some(step) { step.apply(edit sheet) }

  expect sheet.board.pairs.all(placed => truth.pairs.has(placed))
  for cell, note in sheet.notes {
    expect (note == :fox) == truth.pairs.any(real => real.fox == cell)
  }
}

test "all that's worked out from a blank sheet is true, in a large forest" {
  var found = 0
  for seed in 0..1500 {
    truth = large_scene(seed)
    sheet = work_out(truth.forest).sheet
    expect sheet.board.pairs.all(placed => truth.pairs.has(placed))
    expect sheet.notes.all((cell, note) => (note == :fox) == truth.pairs.any(it => it.fox == cell))
    found += sheet.board.pairs.size
  }

  expect found > 400
}

test "a puzzle that the solver finishes has no other solution" {
  var solved = 0
  for seed in 0..1000 {
    forest = truthful_scene(seed).forest
    solution = solve(forest) else continue
    expect all_solutions(forest) == [Set.of(solution.pairs)]
    solved += 1
  }

  expect solved > 30
}

test "the exhaustive search doesn't miss a solution" {
  for seed in 0..150 {
    truth = truthful_scene(seed)

    // With more pairs, a random forest can have millions of solutions.
    if truth.pairs.size <= 3 { expect all_solutions(truth.forest).has(Set.of(truth.pairs)) }
  }
}

test "the solver doesn't choose between two solutions" {
  forest = Forest.from_map(1, "1! . .\n. . .\n. . .")
  expect all_solutions(forest).size == 2
  expect solve(forest) is none
}

test "a calm witness decides a fox's heading" {
  var sheet = Sheet(Forest.from_map(1, "1 . .\n# . .\n. . ."))
  sheet.set_note(at("B1"), :fox)
  objection = Objection { cell: at("A1"), fault: :would_run }
  rejection = Rejection { pair: pair("B1", :west), objection }
  expect next_step(sheet) == :only_heading(pair("B1", :north), [rejection])
}
