import ../solver/brute_force { all_solutions }
import ./drafts { hopeless, scattered, seven_pairs, small }

expect with_witnesses(hopeless()) is none
expect with_witnesses(Draft(5)) is none
expect with_witnesses(small()) == small()

test "seven pairs get their witnesses, and none is spare" {
  set_time_limit(2m)
  fuller = with_witnesses(seven_pairs()) else panic("it failed")
  expect is_ready(fuller) and fuller.board.pairs == seven_pairs().board.pairs
  for witness in fuller.board.forest.witnesses() {
    expect not is_ready(fuller.with_fixture(witness.cell, none))
  }
}

test "once witnesses are added, the maker's pairs are the one solution" {
  set_time_limit(2m)
  var helped = 0
  for seed in 0..100 {
    draft = scattered(4 + seed % 2, seed)
    fuller = with_witnesses(draft) else continue
    expect all_solutions(fuller.board.forest) == [Set.of(draft.board.pairs)]
    if fuller != draft { helped += 1 }
  }

  expect helped > 25
}
