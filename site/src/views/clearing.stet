// The board in its frame.
import icons { Icon }
import ../art/marks { NoteSign }
import ../rules/grid { column_name }
import ../rules/sight { Verdict }
import ../state/desk
import ../state/game
import ../state/hand
import ../state/hints
import ../state/parade
import ./beams { Beams }
import ./hinting { HintMarks }
import ./marching { Marching }
import ./pieces { Ground, PairPiece, WitnessPiece, onto, view_box }
import ./squares { Squares }
import ./workshop { DraftPairs }

pub view Clearing() {
  <div class="clearing">
    <div class="growing" class.sr-only={not desk.is_growing} role="status">
      if desk.is_growing { <Icon name={icons.sprout}/>"Growing the forest…" }
    </div>
    if not desk.is_growing { <Field/> }
  </div>
}

view Field() {
  live side = desk.forest.side

  <div class="letters" aria-hidden="true">
    for x in 0..@side { <span>{column_name(x)}</span> }
  </div>
  <div class="digits" aria-hidden="true">
    for y in 1..=@side { <span>"{y}"</span> }
  </div>
  <div class="field">
    <svg viewBox={view_box(@side, @side)} aria-hidden="true">
      <Ground forest={desk.forest}/>
      if parade.showing is some(procession) {
        <Marching procession={procession}/>
      } else {
        <Pieces/>
      }
    </svg>
    <Squares/>
    if game.is_roped_off { <div class="rope"></div> }
  </div>
}

view Pieces() {
  for cell in desk.forest.cells() key cell {
    note = hand.sketch.note_at(cell) else continue
    <g class="note" transform={onto(cell)}><NoteSign note={note}/></g>
  }
  for witness in desk.forest.witnesses() {
    // A draft's reports are always true, so they need no tick.
    verdict = if desk.is_making { Verdict.waits } else { sight.verdict(desk.board, witness) }
    <WitnessPiece witness={witness} verdict={verdict}/>
  }
  if desk.is_making {
    <DraftPairs board={desk.board}/>
  } else {
    for pair in desk.board.pairs key pair { <PairPiece pair={pair}/> }
  }
  if hand.listening is some(cell) and desk.forest.tile(cell) is :witness(_) {
    <Beams board={desk.board} from={cell}/>
  }
  if not desk.is_making and hints.shown is some(advice) { <HintMarks advice={advice}/> }
  if hand.ghost is some(pair) {
    <g class="preview" class.blocked={not desk.sheet.can_place(pair)}><PairPiece pair={pair}/></g>
  }
}
