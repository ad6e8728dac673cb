import ../puzzles/tale { chapters }
import ../rules/helpers { at, pair }
import ./sample_drafts { draft_of, like_chapter_7, seven_pairs, small }

expect like_chapter_7().board.forest == chapters[6].forest

test "the reports follow the pairs, and whatever blocks the view" {
  var draft = small()
  expect draft.board.forest == Forest.from_map(1, ". . . .\n1! . . #\n. . . .\n. 1 . .")
  draft.place(pair("B2", :north))
  expect draft.board.forest == Forest.from_map(1, ". . . .\n1 . . #\n. . . .\n. 0 . .")
  draft.place(pair("B2", :west))
  draft.toggle(at("B3"), :tree)
  expect draft.board.forest == Forest.from_map(1, ". . . .\n1! . . #\n. # . .\n. 0 . .")
  draft.erase(at("C2"))
  draft.toggle(at("B3"), :tree)
  expect draft == draft_of(4, trees: "D2", witnesses: "A2 B4")
}

test "a refusal names what's in the way" {
  var draft = small()
  expect draft.toggle(at("B2"), :witness) fails Obstacle.fox
  expect draft.toggle(at("C2"), :tree) fails Obstacle.tiger
  expect draft.toggle(at("D2"), :witness) fails Obstacle.tree
  expect draft.toggle(at("A2"), :tree) fails Obstacle.witness
}

test "an eighth pair is refused, but the seventh can be turned" {
  var draft = seven_pairs()
  expect draft.place(pair("A1", :west)) fails :no_pairs_left
  expect draft.place(pair("H3", :north)) succeeds
}

test "a smaller draft keeps what fits" {
  smaller = like_chapter_7().resized(4)
  expect smaller.board.forest == Forest.from_map(2, "# . # .\n. . . 0\n1 . . .\n. 1 . .")
  expect smaller.board.pairs == [pair("B2", :east), pair("C3", :south)]
  expect draft_of(5, pairs: "D4:west").resized(4).resized(5) == Draft(5)
}
