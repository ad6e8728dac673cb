// The words beside a draft.
import ../state/desk
import ../state/hand
import ./talk { Statement, advice }

pub view Workshop() {
  <div class="workshop" tabindex="-1">
    if hand.listening is some(cell) and desk.forest.witness_at(cell) is some(witness) {
      <Statement witness={witness}/>
    }
    <p class="muted">{advice(hand.tool)}</p>
  </div>
}
