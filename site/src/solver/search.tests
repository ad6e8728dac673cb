import ../making/sample_drafts { scattered, seven_pairs, too_hard }
import ./brute_force { all_solutions }

test "the search finds another solution exactly when the exhaustive one does" {
  set_time_limit(2m)
  var unique = 0, ambiguous = 0
  for seed in 0..400 {
    known = scattered(4 + seed % 2, seed).board

    // With more room, there can be millions of solutions to list.
    if known.pairs.size > 3 and known.forest.witnesses().size < 4 { continue }
    solutions = all_solutions(known.forest)
    if find_another(known, limit: none) is :another(other) {
      expect solutions.has(Set.of(other.pairs)) and Set.of(other.pairs) != Set.of(known.pairs)
      ambiguous += 1
    } else {
      expect solutions == [Set.of(known.pairs)]
      unique += 1
    }
  }

  expect unique > 15 and ambiguous > 200
}

expect find_another(too_hard().board, limit: none) == :no_other
expect find_another(seven_pairs().board, limit: 3) == :gave_up
expect find_another(seven_pairs().board, limit: 100) is :another(_)
