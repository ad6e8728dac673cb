// The board of the puzzle that's open, and the moves that are made on it.
import extra/undo
import widgets/toasts
import ../rules/board { Refusal }
import ../rules/forest { Forest }
import ../rules/grid { Cell, Pair }
import ../rules/sheet { Note, Sheet }
import ../rules/sight
import ../words/phrases { why_refused }
import ./opening { open_puzzle }
import ./parade
import ./saves
import ./shared_save { shared_save }
import ./sound

live save = shared_save(saves.progress_rules, saves.progress_slot, on.caught_up: show_saved())
pub live progress = @save.latest

live opened = open_puzzle(() => @progress.walk_to_resume(), on.open: resume(saved_sheet()))
pub live walk = @opened.walk
pub live is_growing = @opened.puzzle is none

pub var sheet = saved_sheet()
pub var history = undo.History<Sheet>.new()

// Whether the latest move was the one that solved the puzzle.
pub var was_just_solved = false

pub live board = @sheet.board
pub live forest = @board.forest
pub live is_solved = sight.is_solved(@board)
pub live is_blank = @sheet == Sheet(@forest)

// While the pairs are away from their squares, nothing that's done to a square counts.
pub live is_roped_off = parade.showing is not none

// While a forest grows, one square of grass stands in for it, where no pair fits.
fn saved_sheet() -> Sheet {
  shown = @opened.puzzle else return Sheet(Forest(1, 1))
  @progress.sheet_for(shown.walk, shown.forest)
}

fn show_saved() {
  theirs = saved_sheet()
  if theirs != @sheet { resume(theirs) }
}

fn resume(take found: Sheet) {
  @sheet = found
  @history.clear()
  @was_just_solved = false
}

// Returns false, and tells the player why, if the pair can't stand there.
pub fn place(pair: Pair) -> ignorable Bool {
  if @is_roped_off { return false }
  var changed = @sheet
  changed.place(pair) catch refusal {
    refuse(refusal)
    return false
  }

  play(changed)
  sound.pair_placed(@board.pairs.size)
  true
}

pub fn refuse(refusal: Refusal) { toasts.show(why_refused(refusal), duration: 4s) }

pub fn erase(cell: Cell) { change(it => it.erase(cell)) }
pub fn toggle_notes(stroke: [Cell], note: Note) { change(it => it.toggle_notes(stroke, note)) }
pub fn cycle_note(cell: Cell) { change(it => it.cycle_note(cell)) }
pub fn clear() { play(Sheet(@forest)) }

pub fn change(make_change: fn(edit Sheet)) {
  if @is_roped_off { return }
  var changed = @sheet
  make_change(edit changed)
  play(changed)
}

fn play(take changed: Sheet) {
  if changed == @sheet { return }
  @history.record(@sheet)
  adopt(changed)
}

pub fn undo_move() {
  var earlier = @sheet
  if @history.undo(edit earlier) { adopt(earlier) }
}

pub fn redo_move() {
  var later = @sheet
  if @history.redo(edit later) { adopt(later) }
}

fn adopt(take changed: Sheet) {
  played = @opened.puzzle else return
  if not @save.change(over: () => @sheet, moves => moves.record_move(played, changed)) { return }
  @was_just_solved = sight.is_solved(changed.board) and not @is_solved
  @sheet = changed
}
