// The draft that's being made.
import extra/undo
import widgets/toasts
import ../making/draft { Draft, DraftSide, Fixture }
import ../rules/board { Refusal }
import ../rules/grid { Cell, Pair }
import ../words/phrases
import ./sound

pub var current = Draft(5)
pub var history = undo.History<Draft>.new()

pub live is_blank = @current == Draft(@current.side())

// Returns false, and tells the maker why, if the pair can't stand there.
pub fn place(pair: Pair) -> Bool {
  var changed = @current
  changed.place(pair) catch refusal {
    refuse(refusal)
    return false
  }

  make(changed)
  sound.pair_placed(@current.board.pairs.size)
  true
}

pub fn refuse(refusal: Refusal) {
  toasts.show(phrases.why_refused_in_draft(refusal), duration: 4s)
}

pub fn toggle(cell: Cell, fixture: Fixture) {
  var changed = @current
  changed.toggle(cell, fixture) catch obstacle {
    toasts.show(phrases.why_taken(cell, obstacle), duration: 4s)
    return
  }

  make(changed)
}

pub fn erase(cell: Cell) {
  var changed = @current
  changed.erase(cell)
  make(changed)
}

pub fn resize(side: DraftSide) { make(@current.resized(side)) }
pub fn clear() { make(Draft(@current.side())) }

fn make(take changed: Draft) {
  if changed == @current { return }
  @history.record(@current)
  adopt(changed)
}

pub fn undo_change() {
  var earlier = @current
  if @history.undo(edit earlier) { adopt(earlier) }
}

pub fn redo_change() {
  var later = @current
  if @history.redo(edit later) { adopt(later) }
}

fn adopt(take changed: Draft) { @current = changed }
