// The words beside the board.
import ../art/animals { Animal, species_at }
import ../art/marks { ReportSign }
import ../rules/forest { Report, Witness }
import ../rules/grid { Cell, Pair }
import ../rules/sight
import ../state/desk
import ../state/game
import ../state/hand
import ../state/hints
import ../words/phrases
import ./ending { Ending }
import ./hinting { HintLeaf }
import ./pieces { PairPiece, view_box }
import ./verdicts { Verdicts }

const wild_story =
  "Somebody has been frightening the neighbors, and the foxes are taking the credit."

const wild_lesson = "There's just one way to do it, and it needs no guess."

pub table tool_help(tool: hand.Tool) -> Str {
  :pair    => "Pick the fox's square and then an arrow, or drag from it the way he walks. Press a pair to remove it."
  :fox     => "Mark a square where you know there's a fox, but not his heading."
  :no_fox  => "Mark squares where no fox can be. A tiger may still stand on them."
  :witness => "Press empty grass to put a witness there, and press a witness to remove it."
  :tree    => "Press empty grass to plant a tree, and press a tree to remove it."
}

pub view Talk() {
  live chapter = game.walk.chapter()
  live speaker = if hand.listening is some(cell) { game.forest.witness_at(cell) } else { none }

  <div class="talk" aria-live="polite" tabindex="-1">
    if game.is_solved {
      <Ending/>
    } else if hints.shown is some(shown) {
      <HintLeaf advice={shown}/>
    } else if game.board.pairs.size == game.forest.pair_count {
      <Objections/>
    } else if @speaker is none and not game.is_growing {
      <div class="leaf">
        <h3>{phrases.goal(game.forest)}</h3>
        <p>{@chapter?.lesson else wild_lesson}</p>
        <Legend/>
        <p class="muted">{tool_help(hand.tool)}</p>
      </div>
    }
    if @speaker is some(witness) and not game.is_solved { <Statement witness={witness}/> }
    <p class="story">{@chapter?.story else wild_story}</p>
  </div>
}

view Legend() {
  <div class="legend">
    <p>
      <svg viewBox={view_box(2, 1)} aria-hidden="true">
        <PairPiece pair={Pair(Cell(1, 0), :east)}/>
      </svg>
      "The tiger is right behind the fox."
    </p>
    for fled in [true, false] {
      report = Report { foxes: 1, fled }
      <p>
        <svg viewBox="-23 -23 46 46" aria-hidden="true"><ReportSign report={report}/></svg>
        {phrases.statement(report)}
      </p>
    }
    <Verdicts/>
  </div>
}

pub view Statement(witness: Witness) {
  <div class="leaf statement">
    <svg viewBox="-45 -45 90 90" aria-hidden="true">
      <Animal species={species_at(witness.cell)} is_afraid={witness.report.fled}/>
    </svg>
    <div>
      <h3>{phrases.statement(witness.report)}</h3>
      <p>{phrases.comparison(witness.report, sight.testimony(desk.board, witness.cell))}</p>
      if sight.verdict(desk.board, witness) == :doubts {
        <p>"Something has to move, unless another pair blocks its view."</p>
      }
    </div>
  </div>
}

view Objections() {
  live count = game.forest.witnesses().count(it => sight.verdict(game.board, it) == :objects)

  <div class="leaf">
    <h3>"Every pair is out, but {@count.with_noun("witness objects", "witnesses object")}."</h3>
    <p>"Press an animal that's marked “!” to hear why."</p>
  </div>
}
