import ./helpers { at, pair }

const clearing = Forest.from_map(2, """
  .  .  .  #
  .  .  .  .
  .  1  .  .
  .  .  .  .
  """)

test "a fox and his tiger both need grass" {
  var board = Board(clearing)
  expect board.add(pair("D1", :east)) fails Refusal.no_room_for_fox
  expect board.add(pair("C1", :west)) fails Refusal.no_room_for_tiger
  expect board.add(pair("B2", :north)) fails Refusal.no_room_for_tiger
  expect board.add(pair("A2", :east)) fails Refusal.no_room_for_tiger
  expect board.pairs.is_empty()
}

test "two foxes can't share a tiger" {
  var board = Board(clearing)
  board.add(pair("A2", :west))
  expect board.add(pair("C2", :east)) fails Refusal.square_taken
}

test "there are only as many pairs as the puzzle has" {
  var board = Board(clearing)
  board.add(pair("A1", :west))
  board.add(pair("A2", :west))
  expect board.add(pair("A4", :west)) fails Refusal.no_pairs_left
}

test "removing either creature removes both" {
  var board = Board(clearing)
  board.add(pair("A1", :west))
  board.add(pair("A2", :west))
  board.remove_at(at(each("A1", "B1")))
  expect board.pairs == [pair("A2", :west)]
}
