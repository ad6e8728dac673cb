// The tools, and the buttons that take moves back.
import icons { Icon }
import ../art/animals { Animal }
import ../art/fox { FoxFace }
import ../art/marks { NoteSign }
import ../art/trees { Tree }
import ../making/draft { least_side, most_side }
import ../rules/grid { Cell }
import ../state/desk
import ../state/game
import ../state/hand { Tool }
import ../state/hints
import ../state/maker
import ./naming { Naming }

pub view Controls() {
  <div class="controls" class.drafting={desk.is_making}>
    <div
      class="tools"
      class.finished={game.is_solved and not desk.is_making}
      role="group"
      aria-label="Tool"
    >
      for tool in hand.tools {
        <button aria-pressed={hand.tool == tool} on.click={hand.pick_up(tool)}>
          <svg viewBox="-30 -32 60 60" aria-hidden="true"><ToolSign tool={tool}/></svg>
          {tool.label}
        </button>
      }
    </div>
    <div class="actions">
      <button class="ghost" disabled={not desk.can_undo} on.click={desk.undo()}>
        <Icon name={icons.undo_2}/>"Undo"
      </button>
      <button class="ghost" disabled={not desk.can_redo} on.click={desk.redo()}>
        <Icon name={icons.redo_2}/>"Redo"
      </button>
      <button class="ghost" disabled={desk.is_blank} on.click={desk.clear()}>
        <Icon name={icons.eraser}/>"Clear"
      </button>
      if not desk.is_making {
        <button class="ghost" disabled={game.is_solved or game.is_growing} on.click={hints.ask()}>
          <Icon name={icons.lightbulb}/>"Hint"
        </button>
      }
    </div>
    if desk.is_making {
      <Sizes/>
      <Naming/>
    }
  </div>
}

view ToolSign(tool: Tool) {
  match tool {
    :pair => <FoxFace/>
    :fox => <NoteSign note={:fox}/>
    :no_fox => <NoteSign note={:no_fox}/>
    :witness => <g transform="scale(0.66)"><Animal species={:hare} is_afraid={false}/></g>
    :tree => <g transform="scale(0.62)"><Tree cell={Cell(1, 0)}/></g>
  }
}

view Sizes() {
  <div class="sizes" role="group" aria-label="Size">
    for side in least_side..=most_side {
      <button aria-pressed={maker.current.side() == side} on.click={maker.resize(side)}>
        "{side} × {side}"
      </button>
    }
  </div>
}
