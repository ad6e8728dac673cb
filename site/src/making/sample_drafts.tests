// Drafts for other tests to use: a few that are known, and random ones.
import random
import ../rules/grid { Heading, Pair }
import ../rules/helpers { at, pair }
import ./draft { Draft, DraftSide }

// Each list is of names with spaces between, and a pair is written as in "B2:west".
pub fn draft_of(side: DraftSide, trees: Str = "", witnesses: Str = "", pairs: Str = "") -> Draft {
  var draft = Draft(side)
  for name in trees.words() { draft.toggle(at(name), :tree) }
  for name in witnesses.words() { draft.toggle(at(name), :witness) }
  for name in pairs.words() {
    draft.place(pair(name[..2], Heading.from_name(name[3..]) else panic("that isn't a heading")))
  }

  draft
}

pub fn small() -> Draft {
  draft_of(4, trees: "D2", witnesses: "A2 B4", pairs: "B2:west")
}

pub fn like_chapter_7() -> Draft {
  draft_of(5, trees: "A1 C1 A5", witnesses: "D2 A3 E3 B4 C5", pairs: "B2:east C3:south E4:north")
}

pub fn too_hard() -> Draft {
  draft_of(4, trees: "B1 D1 D2", witnesses: "C2 B4 C4", pairs: "B2:east A3:west")
}

pub fn hopeless() -> Draft { draft_of(4, trees: "C1 A2 B2", pairs: "A1:west") }

pub fn seven_pairs() -> Draft {
  draft_of(8, pairs: "A6:south B5:west B8:east E1:north E6:west F3:south H3:south")
}

// It has at least one pair, and anything from no trees and witnesses to a crowd of them.
pub fn scattered(side: DraftSide, seed: Int) -> Draft {
  var rng = random.new(seed), draft = Draft(side)
  cells = copy draft.board.forest.cells()
  wanted = 1 + rng.below(7)
  for _ in 0..40 {
    if draft.board.pairs.size == wanted { break }
    draft.place(Pair(cells[rng.below(cells.size)], Heading.all[rng.below(4)])) catch _ { continue }
  }

  share = rng.float() * 0.6
  for cell in cells {
    if draft.board.is_open(cell) and rng.chance(share) {
      draft.toggle(cell, if rng.chance(0.3) { :tree } else { :witness })
    }
  }

  draft
}
