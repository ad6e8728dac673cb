// The draft that's being made.
import storage
import extra/undo
import widgets/toasts
import ../making/draft { Draft, DraftSide, Fixture }
import ../making/name { Name }
import ../making/saved { SavedDraft }
import ../rules/board { Refusal }
import ../rules/grid { Cell, Pair }
import ../words/phrases
import ./address
import ./damage
import ./sound

// It has a key of its own, so that damage to it costs no board or seal, nor the reverse. A slot
// whose save has failed stops hearing the other tabs, so this one is only written to.
live writer = storage.slot(damage.draft_key, empty_save(), from_text: SavedDraft.read)
live other_tabs = storage.watch(damage.draft_key, on.outside_change: catch_up())

// The save as this tab last saw it, and a later one that hasn't found room.
var seen = stored()
var unsaved: SavedDraft? = none

live latest = @unsaved else @seen else empty_save()

pub var current = saved_draft()
pub var history = undo.History<Draft>.new()

// The name is no part of `current`, so it's no step for Undo, and needs no new verdict.
pub live forest_name = @latest.name

pub live is_blank = @current == Draft(@current.side())

fn empty_save() -> SavedDraft { SavedDraft.of(Draft(5)) }

fn stored() -> SavedDraft? { SavedDraft.read(try Storage.get(:local, damage.draft_key)) }

fn saved_draft() -> Draft { @latest.draft() else panic("a save wasn't checked") }

task look_on_opening {
  run while address.is_making

  catch_up()
}

// Takes in what another tab has done to the draft.
fn catch_up() {
  if address.is_making { damage.check_draft() }
  newer = stored()
  if @unsaved is not none and newer is not none and newer != @seen {
    @unsaved = none
    damage.report_dropped("The draft")
  }

  @seen = newer
  theirs = saved_draft()
  if theirs == @current { return }
  @current = theirs
  @history.clear()
}

// Returns false, and tells the maker why, if the pair can't stand there.
pub fn place(pair: Pair) -> Bool {
  var changed = @current
  changed.place(pair) catch refusal {
    refuse(refusal)
    return false
  }

  make(changed)
  sound.pair_placed(@current.board.pairs.size)
  true
}

pub fn refuse(refusal: Refusal) {
  toasts.show(phrases.why_refused_in_draft(refusal), duration: 4s)
}

pub fn toggle(cell: Cell, fixture: Fixture) {
  var changed = @current
  changed.toggle(cell, fixture) catch obstacle {
    toasts.show(phrases.why_taken(cell, obstacle), duration: 4s)
    return
  }

  make(changed)
}

pub fn erase(cell: Cell) {
  var changed = @current
  changed.erase(cell)
  make(changed)
}

pub fn resize(side: DraftSide) { make(@current.resized(side)) }
pub fn clear() { make(Draft(@current.side())) }

pub fn make(take changed: Draft) {
  if changed == @current { return }
  @history.record(@current)
  adopt(changed)
}

pub fn undo_change() {
  var earlier = @current
  if @history.undo(edit earlier) { adopt(earlier) }
}

pub fn redo_change() {
  var later = @current
  if @history.redo(edit later) { adopt(later) }
}

// A tab that's frozen doesn't hear what the others save, so it has to look before it saves.
fn adopt(take changed: Draft) {
  before = copy @current
  catch_up()
  if @current != before { return say_overtaken() }
  save(SavedDraft.of(changed, name: @forest_name))
  @current = changed
}

pub fn rename(given: Name?) {
  if given == @forest_name { return }
  before = copy @forest_name
  catch_up()
  if @forest_name != before { return say_overtaken() }
  save(SavedDraft.of(@current, name: given))
}

fn save(take whole: SavedDraft) {
  @writer.set(whole)
  if @writer.has_failed { @unsaved = whole } else { (@seen, @unsaved) = (whole, none) }
}

fn say_overtaken() {
  toasts.show("The draft has changed in another tab, so that change wasn't made.")
}
