// The board's controls: a clear button over each square, and the arrows that choose a heading.
import icons { Icon }
import ../art/marks { degrees }
import ../rules/grid { Cell, Heading, Pair }
import ../state/desk
import ../state/hand
import ../state/keys
import ../words/phrases { square_label }

pub view Squares() {
  <div class="squares" role="grid" aria-label="The forest">
    for y in 0..desk.forest.side {
      <div role="row">
        for x in 0..desk.forest.side {
          // The cell gets the focus when an arrow that had it is put away.
          <div
            role="gridcell"
            on.focus={keys.focus(Cell(x, y))}
            on.keydown={keys.press_on(Cell(x, y), event)}
          >
            <Square cell={Cell(x, y)}/>
            if hand.aiming == Cell(x, y) { <Compass fox={Cell(x, y)}/> }
          </div>
        }
      </div>
    }
  </div>
}

view Square(cell: Cell) {
  <button
    id="square-{cell.x}-{cell.y}"
    class="plain square"
    tabindex={if keys.cursor == cell { 0 } else { -1 }}
    class.aimed={hand.aiming == cell}
    aria-label={square_label(desk.sheet, cell)}
    on.pointerenter={hand.listen(cell)}
    on.pointerleave={if not event.touch { hand.listen(none) }}
    on.focus={keys.note_focus(cell)}
    on.blur={hand.listen(none)}
    on.pointerdown={hand.begin_press(cell, event)}
    on.pointermove={hand.move_press(event)}
    on.pointerup={hand.end_press(event)}
    on.pointercancel={hand.let_go()}
    on.click={hand.tap(cell, event)}
    on.contextmenu.prevent={
      hand.let_go()
      desk.cycle_note(cell)
    }
  ></button>
}

// An arrow that can't be used is dimmed, but can still be pressed to find out why.
view Compass(fox: Cell) {
  for heading in Heading.all {
    pair = Pair(fox, heading)
    <button
      class="plain arrow {heading.name}"
      class.blocked={not desk.sheet.can_place(pair)}
      style.rotate="{degrees(heading)}deg"
      aria-label="Head {heading.name}"
      on.pointerenter={hand.preview(pair)}
      on.pointerleave={hand.preview(none)}
      on.click={
        hand.choose(pair)
        keys.focus(fox)
      }
    >
      <Icon name={icons.arrow_up}/>
    </button>
  }
}
