import ../rules/sheet { Sheet }
import ../solver/brute_force { all_solutions }
import ../solver/deduce
import ../solver/hint { hint_for }
import ../solver/scenes { partway_to }
import ./published { published }

test "an id reads back" (walk: Walk) { expect Walk.from_id(walk.id()) == walk }

test "a bad id is refused" {
  id = each(
    "",
    "tale",
    "tale-0",
    "tale-16",
    "day-2027-02-30",
    "glade--1",
    "glade-100000",
    "swamp-1",
  )
  expect Walk.from_id(id) is none
}

test "each size of wild forest has exactly one solution" {
  set_time_limit(5m)
  forest = Walk.wild(each(Wood.all), each(0..6)).forest()
  solution = deduce.solve(forest) else panic("it needs a guess")
  expect all_solutions(forest) == [Set.of(solution.pairs)]
}

test "a saved game or a shared link still names the same forest" {
  (id, forest) = published[each(0..published.size)]
  walk = Walk.from_id(id) else panic("that isn't an id")
  expect walk.forest() == forest
}

expect Wood.all.all(wood => published.any(((id, _)) => id.starts_with(wood.name)))

test "hints finish a grown forest of each size" {
  (_, forest) = published[each(0..published.size)]
  solution = deduce.solve(forest) else panic("it needs a guess")
  var sheet = partway_to(solution, each(0..8))
  while hint_for(sheet) is some(next) { next.apply(edit sheet) }

  expect Set.of(sheet.board.pairs) == Set.of(solution.pairs)
}

test "hints finish a forest from any of its right pairs, even one that another will hide" {
  set_time_limit(3m)
  id = each(
    "made-6-4-0gbggttbggggggg0gg0gtt10gg0tggg1gg0t",
    "made-6-7-g0gg1ggg1gggg0ggggg0ggcg2ggbggg0gg0a",
  )
  forest = (Walk.from_id(id) else panic("that isn't an id")).forest()
  solution = deduce.solve(forest) else panic("it needs a guess")
  for chosen in 0..(1 << solution.pairs.size) {
    var sheet = Sheet(forest)
    for i, pair in solution.pairs {
      if (chosen >> i) & 1 == 1 { sheet.place(pair) }
    }

    while hint_for(sheet) is some(next) { next.apply(edit sheet) }

    expect Set.of(sheet.board.pairs) == Set.of(solution.pairs)
  }
}
