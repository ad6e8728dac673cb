// The page's two saves, and where their rules differ. What they share is in shared_save.stet.
import storage
import ../making/draft { Draft }
import ../making/saved { SavedDraft }
import ../puzzles/progress { Progress }
import ../puzzles/save { Save, is_intact }
import ../puzzles/walk { Walk }
import ./shared_save { Dropped, Rules }

// Each has a key of its own, so that damage to one costs nothing of the other.
const progress_key = "progress"
const draft_key = "draft"

// The slots are made here, under constant keys, so that `stet accept` records what each one holds.
pub live progress_slot = storage.slot(progress_key, Save {}, from_text: Save.read)
pub live draft_slot = storage.slot(draft_key, empty_draft(), from_text: SavedDraft.read)

// Progress gives way a puzzle at a time. If none of it can be read, a tab keeps what it had.
pub const progress_rules = Rules<Progress, Save> {
  key: progress_key,
  nothing: Progress(),
  read: read_progress,
  write: Progress.save,
  overlay: Progress.with_moves,
  give_way: drop_overtaken_puzzles,
  damage_notice: progress_damage,
  overtaken_notice: "This puzzle has changed in another tab, so that move wasn't made.",
}

// The draft gives way whole, with its name. If it can't be read, a tab takes it to be gone.
pub const draft_rules = Rules<HeldDraft, SavedDraft> {
  key: draft_key,
  nothing: HeldDraft { saved: none },
  read: read_draft,
  write: HeldDraft.or_empty,
  overlay: later_draft,
  give_way: drop_overtaken_draft,
  damage_notice: draft_damage,
  overtaken_notice: "The draft has changed in another tab, so that change wasn't made.",
}

fn read_progress(text: Str) -> Progress? { Progress.of(try Save.read(text)) }

fn drop_overtaken_puzzles(
  edit unsaved: Progress,
  seen: Progress,
  newer: Progress,
) -> List<Dropped> {
  walk_ids = unsaved.give_way(seen, newer)
  walk_ids.map(id => Dropped.puzzle(Walk.from_id(id) else panic("a move was made on no walk")))
}

fn progress_damage(kept: Progress, text: Str) -> Text? {
  if is_intact(text) { return none }
  if kept.is_empty() {
    "Your saved progress couldn't be read, and nothing could be kept."
  } else {
    "Something in your saved progress couldn't be read. Whatever could be read is still here."
  }
}

// No draft isn't the same as an empty one, which another tab may have saved by pressing Clear.
pub data HeldDraft { saved: SavedDraft? }

pub fn HeldDraft.or_empty(self) -> SavedDraft { @saved else empty_draft() }

fn empty_draft() -> SavedDraft { SavedDraft.of(Draft(5)) }

fn read_draft(text: Str) -> HeldDraft? { HeldDraft { saved: SavedDraft.read(text) } }

fn later_draft(take seen: HeldDraft, unsaved: HeldDraft) -> HeldDraft {
  if unsaved.saved is none { seen } else { unsaved }
}

fn drop_overtaken_draft(
  edit unsaved: HeldDraft,
  seen: HeldDraft,
  newer: HeldDraft,
) -> List<Dropped> {
  if unsaved.saved is none or newer.saved is none or newer == seen { return [] }
  unsaved.saved = none
  [:draft]
}

fn draft_damage(kept: HeldDraft, _text: Str) -> Text? {
  if kept.saved is not none { return none }
  "Something in your saved draft couldn't be read, so it starts empty."
}
