// The appraisal of a draft: whether its puzzle is fit to be shared, and if not, why.
import ../rules/board { Board }
import ../rules/grid { Pair }
import ../rules/sight
import ../solver/ready
import ../solver/search { is_another }
import ./draft { Draft }

// In a forest that's larger than 5 by 5, the search gives up after this many positions, which takes
// about three seconds.
const search_limit = 50_000

// `unreached` has the pairs that the hints don't get to without their fallback.
pub type Appraisal =
  | no_pair
  | ready
  | ambiguous(other: Board)
  | too_hard(unreached: List<Pair>, is_search_over: Bool)

pub fn is_ready(draft: Draft) -> Bool {
  claim if result { sight.is_only_solution(draft.board, draft.board.forest) }

  not draft.board.pairs.is_empty() and ready.is_ready(draft.board.forest)
}

pub fn appraise(draft: Draft) -> Appraisal {
  spec mine = draft.board
  claim (result is :no_pair) == mine.pairs.is_empty()
  claim (result is :ready) == is_ready(draft)
  claim if result is :ambiguous(other) { is_another(other, mine) }
  claim if result is :too_hard(unreached, is_search_over) {
    (every pair: Pair {
      unreached.has(pair)
        == (mine.pairs.has(pair)
          and not ready.reached_without_fallback(mine.forest).pairs.has(pair))
    })
      and (if mine.forest.side <= 5 { is_search_over })
      and if is_search_over {
        every other: Board { not is_another(other, mine) }
      }
  }

  board = draft.board
  if board.pairs.is_empty() { return :no_pair }
  reached = ready.reached_without_fallback(board.forest)
  if sight.is_solved(reached) { return :ready }
  finding = search.find_another(board, limit: if draft.side() > 5 { search_limit } else { none })
  if finding is :another(other) { return :ambiguous(other) }
  :too_hard(board.pairs.filter(pair => not reached.pairs.has(pair)), finding is :no_other)
}

// An appraisal can take seconds to reach, so it's kept together with the draft that it's about.
pub type Appraised { draft: Draft, appraisal: Appraisal }
  claim @appraisal == appraise(@draft)

pub fn Appraised.new(draft: Draft) -> Appraised {
  claim result.appraisal_of(draft) is not none

  Appraised { draft, appraisal: appraise(draft) }
}

pub fn Appraised.appraisal_of(self, draft: Draft) -> Appraisal? {
  // It's never another draft's.
  claim if result is some(appraisal) { appraisal == appraise(draft) }

  if draft == @draft { @appraisal } else { none }
}
