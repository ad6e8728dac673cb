import ../rules/helpers { at, pair }
import ./sample_drafts { draft_of, like_chapter_7, small, too_hard }

fn other_pairs(draft: Draft) -> Set<Pair> {
  :ambiguous(other) = appraise(draft) else panic("no other solution was found")
  Set.of(other.pairs)
}

expect appraise(draft_of(4, witnesses: "A2")) == :no_pair
expect appraise(small()) == :ready and appraise(like_chapter_7()) == :ready
expect appraise(too_hard()) == :too_hard([pair("A3", :west)], true)

test "a draft that's a witness short has another solution" {
  expect other_pairs(small().with_fixture(at("B4"), none)) == Set.of([pair("A3", :north)])
  expect other_pairs(like_chapter_7().with_fixture(at("C5"), none))
    == Set.of([pair("B5", :west), pair("C3", :south), pair("E4", :north)])
}
