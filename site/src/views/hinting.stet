// A hint's words, and its marks on the board.
import ../state/hints
import ../words/advice { Advice }
import ./pieces { PairPiece, onto }

pub view HintLeaf(advice: Advice) {
  <div class="leaf hint">
    <h3>
      {if hints.is_answered { advice.answer } else { advice.question }}
    </h3>
    if hints.is_answered and not advice.reasons.is_empty() {
      <ul>
        for reason in advice.reasons { <li>{reason}</li> }
      </ul>
    }
    <div class="row">
      <button
        class="primary"
        on.click={if hints.is_answered { hints.follow() } else { hints.ask() }}
      >
        if hints.is_answered { "Do it for me" } else { "Tell me" }
      </button>
      <button class="ghost" on.click={hints.dismiss()}>"Hide hint"</button>
    </div>
  </div>
}

pub view HintMarks(advice: Advice) {
  if hints.is_answered {
    if advice.pair is some(pair) { <g class="suggested"><PairPiece pair={pair}/></g> }
    for i, cell in advice.evidence key i {
      if advice.evidence[..i].has(cell) { continue }
      <rect class="evidence" transform={onto(cell)} x="-47" y="-47" width="94" height="94" rx="16"/>
    }
  }
  if advice.subject is some(cell) {
    <rect class="subject" transform={onto(cell)} x="-47" y="-47" width="94" height="94" rx="16"/>
  }
}
