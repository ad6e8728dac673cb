// What the player is in the middle of doing. Nothing here reaches the sheet until it's finished, so
// an interrupted gesture is simply dropped.
import ../making/draft { Fixture }
import ../rules/grid { Cell, Heading, Pair }
import ../rules/sheet { Note, Sheet }
import ./desk
import ./maker

// A press becomes a drag once it has moved this share of a square's width.
const drag_threshold = 0.3

type Press { pointer: Int, from: Cell, x: F64, y: F64, is_drag: Bool = false }

pub table Tool | label: Str | note: Note?       | fixture: Fixture? {
  pair         | "Pair"     | none              | none
  fox          | "Fox here" | some(Note.fox)    | none
  no_fox       | "No fox"   | some(Note.no_fox) | none
  witness      | "Witness"  | none              | some(Fixture.witness)
  tree         | "Tree"     | none              | some(Fixture.tree)
}

pub live tools: List<Tool> = if desk.is_making {
  [:pair, :witness, :tree]
} else {
  [:pair, :fox, :no_fox]
}

pub var tool = Tool.pair
var press: Press? = none

// A browser may send a click after a drag, and that one isn't a tap.
var ignores_click = false

// The square whose fox is waiting to be given a heading.
pub var aiming: Cell? = none

// The pair that would be placed if the player let go, or pressed the arrow that they're on.
pub var ghost: Pair? = none

// The square that's pointed at. If a witness is there, it says what it saw.
pub var listening: Cell? = none

// The squares that a note is being dragged over.
var stroke: List<Cell> = []

// The sheet as it would be if the stroke ended now.
pub live sketch = with_stroke(desk.sheet)

fn with_stroke(take sheet: Sheet) -> Sheet {
  if @tool.note is some(note) { sheet.toggle_notes(@stroke, note) }
  sheet
}

// Whatever was begun was meant for the sheet as it stood.
task drop_stale_gesture {
  restart on desk.sheet

  let_go()
}

task change_tools {
  restart on desk.is_making

  pick_up(:pair)
  listen(none)
}

// The squares go while a forest grows, and don't hear the pointer or the focus leave them.
task stop_listening {
  run while desk.is_growing

  listen(none)
}

pub fn pick_up(chosen: Tool) {
  let_go()
  @tool = chosen
}

pub fn let_go() {
  if @press is not none { @ignores_click = true }
  @press = none
  @aiming = none
  @ghost = none
  @stroke = []
}

pub fn listen(cell: Cell?) { @listening = cell }
pub fn preview(pair: Pair?) { @ghost = pair }

pub fn choose(pair: Pair) {
  if desk.place(pair) { let_go() }
}

pub fn begin_press(cell: Cell, event: PointerEvent) {
  if event.button != 0 { return }
  @ignores_click = false
  @ghost = none
  @stroke = []
  @press = Press { pointer: event.id, from: cell, x: event.x, y: event.y }
}

pub fn move_press(event: PointerEvent) {
  held = @press else return
  if held.pointer != event.id { return }
  heading = drag_heading((event.x - held.x) / event.width, (event.y - held.y) / event.height)
  if heading is none and not held.is_drag { return }
  @press = Press { ..held, is_drag: true }
  @aiming = none
  if @tool == :pair {
    @ghost = heading.map(toward => Pair(held.from, toward))
  } else {
    @stroke = line_to_pointer(held.from, heading, event)
  }
}

// A stroke keeps to a row or a column, as sight does.
fn line_to_pointer(from: Cell, heading: Heading?, event: PointerEvent) -> List<Cell> {
  toward = heading else return [from]
  squares = if toward.dx == 0 { event.y / event.height } else { event.x / event.width }
  length = squares.floor().abs().to_int_clamped(0, desk.forest.side)
  List.filled_by(length + 1, i => from.step(toward, distance: i))
}

fn drag_heading(across: F64, down: F64) -> Heading? {
  if max(across.abs(), down.abs()) < drag_threshold { return none }
  if across.abs() > down.abs() {
    return if across > 0.0 { :east } else { :west }
  }

  if down > 0.0 { :south } else { :north }
}

pub fn end_press(event: PointerEvent) {
  held = @press else return
  if held.pointer != event.id { return }
  if not held.is_drag {
    @press = none
    return
  }

  if @ghost is some(pair) { desk.place(pair) }
  if @tool.note is some(note) { desk.toggle_notes(@stroke, note) }
  let_go()
}

pub fn tap(cell: Cell, event: PointerEvent) {
  is_from_pointer = event.click_count > 0
  if is_from_pointer and @ignores_click { return }
  @listening = cell
  was_aiming_here = @aiming == cell
  let_go()
  if was_aiming_here { return }
  if @tool.fixture is some(fixture) {
    maker.toggle(cell, fixture)
  } else if not desk.forest.is_grass(cell) {
    if desk.is_making { desk.refuse(:no_room_for_fox) }
  } else if @tool.note is some(note) {
    desk.toggle_notes([cell], note)
  } else if not desk.board.is_open(cell) {
    desk.erase(cell)
  } else if desk.board.pairs.size == desk.forest.pair_count {
    desk.refuse(:no_pairs_left)
  } else {
    @aiming = cell
  }
}
