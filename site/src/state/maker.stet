// The draft that's being made.
import extra/undo
import widgets/toasts
import ../making/draft { Draft, DraftSide, Fixture }
import ../making/name { Name }
import ../making/saved { SavedDraft }
import ../rules/board { Refusal }
import ../rules/grid { Cell, Pair }
import ../words/phrases
import ./address
import ./saves
import ./shared_save { shared_save }
import ./sound

live save = shared_save(
  saves.draft_rules,
  saves.draft_slot,
  is_in_use: address.is_making,
  on.caught_up: show_saved(),
)

live latest = @save.latest.or_empty()

pub var current = saved_draft()
pub var history = undo.History<Draft>.new()

// The name is no part of `current`, so it's no step for Undo, and needs no new appraisal.
pub live forest_name = @latest.name

pub live is_blank = @current == Draft(@current.side())

fn saved_draft() -> Draft { @latest.draft() else panic("a save wasn't checked") }

fn show_saved() {
  theirs = saved_draft()
  if theirs == @current { return }
  @current = theirs
  @history.clear()
}

// Returns false, and tells the maker why, if the pair can't stand there.
pub fn place(pair: Pair) -> Bool {
  var changed = @current
  changed.place(pair) catch refusal {
    refuse(refusal)
    return false
  }

  make(changed)
  sound.pair_placed(@current.board.pairs.size)
  true
}

pub fn refuse(refusal: Refusal) {
  toasts.show(phrases.why_refused_in_draft(refusal), duration: 4s)
}

pub fn toggle(cell: Cell, fixture: Fixture) {
  var changed = @current
  changed.toggle(cell, fixture) catch obstacle {
    toasts.show(phrases.why_taken(cell, obstacle), duration: 4s)
    return
  }

  make(changed)
}

pub fn erase(cell: Cell) {
  var changed = @current
  changed.erase(cell)
  make(changed)
}

pub fn resize(side: DraftSide) { make(@current.resized(side)) }
pub fn clear() { make(Draft(@current.side())) }

pub fn make(take changed: Draft) {
  if changed == @current { return }
  @history.record(@current)
  adopt(changed)
}

pub fn undo_change() {
  var earlier = @current
  if @history.undo(edit earlier) { adopt(earlier) }
}

pub fn redo_change() {
  var later = @current
  if @history.redo(edit later) { adopt(later) }
}

fn adopt(take changed: Draft) {
  is_made =
    @save.change(over: () => @current, it => it.saved = SavedDraft.of(changed, name: @forest_name))
  if is_made { @current = changed }
}

pub fn rename(given: Name?) {
  if given == @forest_name { return }
  _ = @save.change(over: () => @forest_name, it => it.saved = SavedDraft.of(@current, name: given))
}
