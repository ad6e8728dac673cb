import ../solver/brute_force { all_solutions }
import ../solver/hint { hint_for }
import ../solver/scenes { partway_to }
import ./sample_drafts { hopeless, scattered, seven_pairs, small }

expect with_witnesses(hopeless()) is none
expect with_witnesses(Draft(5)) is none
expect with_witnesses(small()) == small()

test "seven pairs get their witnesses, and none is spare" {
  set_time_limit(2m)
  fuller = with_witnesses(seven_pairs()) else panic("it failed")
  expect is_ready(fuller) and fuller.board.pairs == seven_pairs().board.pairs
  for witness in fuller.board.forest.witnesses() {
    expect not is_ready(fuller.with_fixture(witness.cell, none))
  }
}

test "once witnesses are added, the maker's pairs are the one solution" {
  set_time_limit(2m)
  var helped = 0
  for seed in 0..100 {
    draft = scattered(4 + seed % 2, seed)
    fuller = with_witnesses(draft) else continue
    expect all_solutions(fuller.board.forest) == [Set.of(draft.board.pairs)]
    if fuller != draft { helped += 1 }
  }

  expect helped > 25
}

test "hints finish a made forest from wherever a player has got to" {
  set_time_limit(2m)
  var finished = 0
  for seed in 0..40 {
    made = with_witnesses(scattered(4 + seed % 5, seed)) else continue
    var sheet = partway_to(made.board, seed)
    while hint_for(sheet) is some(next) { next.apply(edit sheet) }

    expect Set.of(sheet.board.pairs) == Set.of(made.board.pairs)
    finished += 1
  }

  expect finished > 15
}
