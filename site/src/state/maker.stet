// The draft that's being made.
import storage
import extra/undo
import widgets/toasts
import ../making/draft { Draft, DraftSide, Fixture }
import ../making/name { Name }
import ../making/saved { SavedDraft }
import ../rules/board { Refusal }
import ../rules/grid { Cell, Pair }
import ../words/phrases
import ./address
import ./damage
import ./sound

// It has a key of its own, so that damage to it costs no board or seal, nor the reverse.
live slot = storage.slot(
  damage.draft_key,
  empty_save(),
  from_text: read_or_empty,
  on.outside_change: catch_up(),
)

pub var current = saved_draft()
pub var history = undo.History<Draft>.new()

// The name is no part of `current`, so it's no step for Undo, and needs no new verdict.
pub live forest_name = @slot.value.name

pub live is_blank = @current == Draft(@current.side())

fn empty_save() -> SavedDraft { SavedDraft.of(Draft(5)) }

// Given none, the slot would go on holding the last draft that it could read.
fn read_or_empty(text: Str) -> SavedDraft? { SavedDraft.read(text) else empty_save() }

fn saved_draft() -> Draft { @slot.value.draft() else panic("a save wasn't checked") }

task look_on_opening {
  run while address.is_making

  look_again()
}

// Takes in what another tab has done to the draft.
fn catch_up() {
  if address.is_making { damage.check_draft() }
  theirs = saved_draft()
  if theirs == @current { return }
  @current = theirs
  @history.clear()
}

// Returns false, and tells the maker why, if the pair can't stand there.
pub fn place(pair: Pair) -> Bool {
  var changed = @current
  changed.place(pair) catch refusal {
    refuse(refusal)
    return false
  }

  make(changed)
  sound.pair_placed(@current.board.pairs.size)
  true
}

pub fn refuse(refusal: Refusal) {
  toasts.show(phrases.why_refused_in_draft(refusal), duration: 4s)
}

pub fn toggle(cell: Cell, fixture: Fixture) {
  var changed = @current
  changed.toggle(cell, fixture) catch obstacle {
    toasts.show(phrases.why_taken(cell, obstacle), duration: 4s)
    return
  }

  make(changed)
}

pub fn erase(cell: Cell) {
  var changed = @current
  changed.erase(cell)
  make(changed)
}

pub fn resize(side: DraftSide) { make(@current.resized(side)) }
pub fn clear() { make(Draft(@current.side())) }

pub fn make(take changed: Draft) {
  if changed == @current { return }
  @history.record(@current)
  adopt(changed)
}

pub fn undo_change() {
  var earlier = @current
  if @history.undo(edit earlier) { adopt(earlier) }
}

pub fn redo_change() {
  var later = @current
  if @history.redo(edit later) { adopt(later) }
}

// A tab that's frozen doesn't hear what the others save, so it has to look before it saves.
fn look_again() {
  @slot.read_again()
  catch_up()
}

fn adopt(take changed: Draft) {
  before = copy @current
  look_again()
  if @current != before { return say_overtaken() }
  @slot.set(SavedDraft.of(changed, name: @forest_name))
  @current = changed
}

pub fn rename(given: Name?) {
  if given == @forest_name { return }
  before = copy @forest_name
  look_again()
  if @forest_name != before { return say_overtaken() }
  @slot.set(SavedDraft.of(@current, name: given))
}

fn say_overtaken() {
  toasts.show("The draft has changed in another tab, so that change wasn't made.")
}
