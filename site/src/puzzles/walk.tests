import ../solver/brute_force { all_solutions }
import ../solver/deduce

test "an id reads back" (walk: Walk) { expect Walk.from_id(walk.id()) == walk }

test "a bad id is refused" {
  id = each(
    "",
    "tale",
    "tale-0",
    "tale-16",
    "day-2027-02-30",
    "glade--1",
    "glade-100000",
    "swamp-1",
  )
  expect Walk.from_id(id) is none
}

test "each size of wild forest has exactly one solution" {
  set_time_limit(5m)
  forest = Walk.wild(each(Wood.all), each(0..6)).forest()
  solution = deduce.solve(forest) else panic("it needs a guess")
  expect all_solutions(forest) == [Set.of(solution.pairs)]
}

fn witness_squares(id: Str) -> Text {
  walk = Walk.from_id(id) else panic("that isn't an id")
  walk.forest().witnesses().map(witness => witness.cell.name()).join(" ")
}

test "a saved game or a shared link still names the same forest" {
  expect [witness_squares("grove-12"), witness_squares("day-2027-01-08")]
    == ["B1 D2 B3 C4 E4 D5 B6", "A1 F1 C2 C3 E3 B4 D4 G5 B6 A7"]
}
