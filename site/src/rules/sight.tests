import ./forest { Forest }
import ./helpers { at, board_of, pair }

const clearing = Forest.from_map(4, """
  .  .  .  .  .
  0  #  .  .  .
  .  .  0  .  .
  0  0  .  .  .
  0  .  .  .  .
  """)

fn seen_from(name: Str, pairs: [Pair]) -> (Int, Bool) {
  report = testimony(board_of(clearing, pairs), at(name))
  (report.foxes, report.fled)
}

test "a witness runs from an oncoming pair, and watches one that passes" {
  expect seen_from("A5", [pair("D5", :west)]) == (1, true)
  expect seen_from("A5", [pair("D5", :south)]) == (1, false)
}

test "a fox that walks away is hidden by his own tiger" {
  expect seen_from("A5", [pair("D5", :east)]) == (0, false)
}

test "a tree, a witness, a tiger or another fox hides an oncoming pair" {
  expect seen_from("A2", [pair("D2", :west)]) == (0, false)
  expect seen_from("A4", [pair("D4", :west)]) == (0, false)
  expect seen_from("A5", [pair("D5", :west), pair("C4", :north)]) == (0, false)
  expect seen_from("A5", [pair("D5", :west), pair("C5", :south)]) == (1, false)
}

test "a witness looks all four ways" {
  around = [pair("C1", :east), pair("E3", :north), pair("C4", :north)]
  expect seen_from("C3", around) == (3, true)
  expect seen_from("C3", [pair("B3", :east)]) == (1, true)
}

const riddle = Forest.from_map(2, """
  1! .  .
  .  .  .
  .  .  0
  """)

test "a solution has every pair, and makes every report true" {
  expect is_solved(board_of(riddle, [pair("B1", :west), pair("B2", :west)]))
  expect not is_solved(board_of(riddle, [pair("B1", :west)]))
  expect not is_solved(board_of(riddle, [pair("B1", :west), pair("B3", :east)]))
}

fn verdicts(pairs: [Pair]) -> List<Verdict> {
  board = board_of(riddle, pairs)
  riddle.witnesses().map(witness => verdict(board, witness))
}

test "a witness objects to too much beside it at once, and to too little when every pair is out" {
  expect verdicts([]) == [:waits, :agrees]
  expect verdicts([pair("B3", :east)]) == [:waits, :objects]
  expect verdicts([pair("B1", :north), pair("A3", :west)]) == [:objects, :agrees]
}

test "a witness doubts a pair that's in view, until another hides it" {
  witness = Witness { cell: at("A5"), report: Report { foxes: 1, fled: false } }
  oncoming = pair("D5", :west)
  expect verdict(board_of(clearing, [oncoming]), witness) == :doubts
  expect verdict(board_of(clearing, [oncoming, pair("C4", :north)]), witness) == :waits
  expect verdict(board_of(clearing, [oncoming, pair("C5", :south)]), witness) == :agrees
}
