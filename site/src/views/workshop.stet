// The appraisal of a draft: its words, and its marks on the board.
import ../making/appraisal { Appraisal }
import ../rules/board { Board }
import ../state/desk
import ../state/hand
import ../state/judge
import ../state/recruiter
import ../words/phrases { pair_names }
import ./pieces { PairPiece, PairRing }
import ./sharing { Sharing }
import ./talk { Statement, tool_help }

table headline(appraisal: Appraisal?) -> Str {
  none                  => "Checking…"
  some(:no_pair)        => "Place a pair"
  some(:ready)          => "Ready"
  some(:ambiguous(_))   => "More than one solution"
  some(:too_hard(_, _)) => "The hints can't finish it"
}

pub view Workshop() {
  <div class="workshop" tabindex="-1">
    <div class="leaf appraisal" class.ready={judge.appraisal is some(:ready)}>
      <h3 role="status">{headline(judge.appraisal)}</h3>
      match judge.appraisal {
        none => <p>"You can go on changing the draft."</p>
        some(:no_pair) => <p>"Then add witnesses and trees, until no other answer fits."</p>
        some(:ready) => <p>"It has one solution, and needs no guess."</p>
        some(:ambiguous(_)) => <Ambiguity/>
        some(:too_hard(unreached, is_search_over)) => <p>
          "They don't reach {pair_names(unreached)}. "
          if is_search_over {
            "There's no other solution."
          } else {
            "The search for another solution gave up."
          }
        </p>
      }
      if judge.shared is some(walk) { <Sharing walk={walk}/> }
      <div class="row">
        if judge.appraisal is not some(:no_pair | :ready) {
          <button aria-busy={recruiter.add_witnesses.running} on.click={recruiter.add_witnesses()}>
            if recruiter.add_witnesses.running { "Adding witnesses…" } else { "Add witnesses" }
          </button>
        }
        if judge.appraisal is some(:ambiguous(_)) {
          <button on.click={judge.show_other(judge.other is none)}>
            if judge.other is none { "Show another" } else { "Show just mine" }
          </button>
        }
      </div>
    </div>
    if hand.listening is some(cell) and desk.forest.witness_at(cell) is some(witness) {
      <Statement witness={witness}/>
    }
    <p class="muted">{tool_help(hand.tool)}</p>
  </div>
}

view Ambiguity() {
  <p aria-live="polite">
    if judge.other is some(other) {
      theirs = pair_names(other.pairs.filter(pair => not desk.board.pairs.has(pair)))
      mine = pair_names(desk.board.pairs.filter(pair => not other.pairs.has(pair)))
      "The other has {theirs}, in blue, in place of your {mine}."
    } else {
      "The reports fit another answer too."
    }
  </p>
}

// Where another solution is shown, the maker's pairs that it doesn't have are faded.
pub view DraftPairs(board: Board) {
  for pair in board.pairs key pair {
    is_replaced = judge.other is some(other) and not other.pairs.has(pair)
    <g class.replaced={is_replaced}><PairPiece pair={pair}/></g>
  }
  if judge.other is some(other) {
    for pair in other.pairs key pair {
      if board.pairs.has(pair) { continue }
      <g class="another"><PairPiece pair={pair}/></g>
    }
  }
  if judge.appraisal is some(:too_hard(unreached, _)) {
    for pair in unreached key pair { <g class="unreached"><PairRing pair={pair}/></g> }
  }
}
