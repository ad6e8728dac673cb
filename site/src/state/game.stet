// The puzzle that's being played.
import router
import worker
import extra/undo
import widgets/toasts
import ../puzzles/walk { Puzzle, Walk }
import ../rules/board { Refusal }
import ../rules/forest { Forest }
import ../rules/grid { Cell, Pair }
import ../rules/sheet { Note, Sheet }
import ../rules/sight
import ../words/phrases { why_refused }
import ./address
import ./parade
import ./saves
import ./shared_save { shared_save }
import ./sound

live save = shared_save(saves.progress_rules, saves.progress_slot, on.caught_up: show_saved())

pub live progress = @save.latest

pub var walk = addressed_walk() else @progress.walk_to_resume()

// This is none until the walk's forest has grown, or been checked if it's a made one.
var puzzle = chapter_puzzle(@walk)
pub live is_growing = @puzzle is none

pub var sheet = saved_sheet()
pub var history = undo.History<Sheet>.new()

// Whether the latest move was the one that solved the puzzle.
pub var was_just_solved = false

pub live board = @sheet.board
pub live forest = @board.forest
pub live is_solved = sight.is_solved(@board)
pub live is_blank = @sheet == Sheet(@forest)

// While the pairs are away from their squares, nothing that's done to a square counts.
pub live is_roped_off = parade.showing is not none

fn addressed_walk() -> Walk? { Walk.from_id(try address.asked_for) }

task follow_address {
  restart on address.asked_for

  if address.is_making { return }
  if addressed_walk() is some(next) {
    if next != @walk { open(next) }
    return
  }

  if address.asked_for is not none {
    refuse_link(@walk)
  } else {
    router.replace(address.link_to(@walk))
  }
}

fn refuse_link(instead: Walk) {
  toasts.show("That link doesn't lead to a forest, so here's another.")
  router.replace(address.link_to(instead))
}

fn open(next: Walk) {
  @walk = next
  @puzzle = chapter_puzzle(next)
  resume(saved_sheet())
}

fn chapter_puzzle(asked: Walk) -> Puzzle? {
  if asked is :tale(_) { Puzzle.of(asked) } else { none }
}

// Opening another puzzle or the draft stops this, along with its worker.
task grow_forest {
  run while @is_growing and not address.is_making
  restart on @walk

  wanted = @walk
  grown = await worker.run(() => Puzzle.of(wanted))

  // If the worker can't be loaded, as when the page has gone offline, the page stands still for it.
  @puzzle = grown else Puzzle.of(wanted)
  resume(saved_sheet())
  if @puzzle is none {
    // A damaged save may name the very forest that was refused.
    last = @progress.walk_to_resume()
    refuse_link(if last == wanted { :tale(1) } else { last })
  }
}

// While a forest grows, one square of grass stands in for it, where no pair fits.
fn saved_sheet() -> Sheet {
  shown = @puzzle else return Sheet(Forest(1, 1))
  @progress.sheet_for(shown.walk, shown.forest)
}

fn show_saved() {
  theirs = saved_sheet()
  if theirs != @sheet { resume(theirs) }
}

fn resume(take found: Sheet) {
  @sheet = found
  @history.clear()
  @was_just_solved = false
}

// Returns false, and tells the player why, if the pair can't stand there.
pub fn place(pair: Pair) -> ignorable Bool {
  if @is_roped_off { return false }
  var changed = @sheet
  changed.place(pair) catch refusal {
    refuse(refusal)
    return false
  }

  play(changed)
  sound.pair_placed(@board.pairs.size)
  true
}

pub fn refuse(refusal: Refusal) { toasts.show(why_refused(refusal), duration: 4s) }

pub fn erase(cell: Cell) { change(it => it.erase(cell)) }
pub fn toggle_notes(stroke: [Cell], note: Note) { change(it => it.toggle_notes(stroke, note)) }
pub fn cycle_note(cell: Cell) { change(it => it.cycle_note(cell)) }
pub fn clear() { play(Sheet(@forest)) }

pub fn change(make_change: fn(edit Sheet)) {
  if @is_roped_off { return }
  var changed = @sheet
  make_change(edit changed)
  play(changed)
}

fn play(take changed: Sheet) {
  if changed == @sheet { return }
  @history.record(@sheet)
  adopt(changed)
}

pub fn undo_move() {
  var earlier = @sheet
  if @history.undo(edit earlier) { adopt(earlier) }
}

pub fn redo_move() {
  var later = @sheet
  if @history.redo(edit later) { adopt(later) }
}

fn adopt(take changed: Sheet) {
  played = @puzzle else return
  if not @save.change(over: () => @sheet, moves => moves.record_move(played, changed)) { return }
  @was_just_solved = sight.is_solved(changed.board) and not @is_solved
  @sheet = changed
}
