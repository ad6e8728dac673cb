// The tools, and the buttons that take moves back.
import icons { Icon }
import ../art/fox { FoxFace }
import ../art/marks { NoteSign }
import ../state/game
import ../state/hand { Tool }
import ../state/hints

pub view Controls() {
  <div class="controls">
    <div class="tools" class.finished={game.is_solved} role="group" aria-label="Tool">
      for tool in Tool.all {
        <button aria-pressed={hand.tool == tool} on.click={hand.pick_up(tool)}>
          <svg viewBox="-30 -32 60 60" aria-hidden="true">
            if tool.note is some(note) { <NoteSign note={note}/> } else { <FoxFace/> }
          </svg>
          {tool.label}
        </button>
      }
    </div>
    <div class="actions">
      <button class="ghost" disabled={not game.history.can_undo()} on.click={game.undo_move()}>
        <Icon name={icons.undo_2}/>"Undo"
      </button>
      <button class="ghost" disabled={not game.history.can_redo()} on.click={game.redo_move()}>
        <Icon name={icons.redo_2}/>"Redo"
      </button>
      <button class="ghost" disabled={game.is_blank} on.click={game.clear()}>
        <Icon name={icons.eraser}/>"Clear"
      </button>
      <button class="ghost" disabled={game.is_solved or game.is_growing} on.click={hints.ask()}>
        <Icon name={icons.lightbulb}/>"Hint"
      </button>
    </div>
  </div>
}
