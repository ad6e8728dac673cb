// Tells the player of lost work, and keeps a damaged save aside before a move can replace it.
import widgets/toasts
import ../making/saved { SavedDraft }
import ../puzzles/progress { Progress }
import ../puzzles/save { is_intact }

pub const save_key = "progress"
pub const draft_key = "draft"

// The damaged text that was last reported under each key.
var reported = Map<Text, Text>()

// `kept` is what the page has of the save.
pub fn check(kept: Progress) {
  text = Storage.get(:local, save_key) else return
  if is_intact(text) { return }
  notice = if kept.is_empty() {
    "Your saved progress couldn't be read, and nothing could be kept."
  } else {
    "Something in your saved progress couldn't be read. Whatever could be read is still here."
  }

  report(save_key, text, notice)
}

pub fn check_draft() {
  text = Storage.get(:local, draft_key) else return
  if SavedDraft.read(text) is not none { return }
  report(draft_key, text, "Something in your saved draft couldn't be read, so it starts empty.")
}

fn report(key: Str, text: Str, notice: Str) {
  // If there's no room now, this is tried again before the next move is saved.
  _ = Storage.set(:local, "{key}.unread", text)
  if @reported.get(key) == text { return }
  @reported[key] = text
  toasts.show(notice, kind: :warning, duration: 0s)
}

// This usually happens while the tab is out of sight, so it stays until it's dismissed.
pub fn report_dropped(what: Str) {
  notice = "{what} was saved in another tab, so your unsaved changes were dropped."
  toasts.show(notice, kind: :warning, duration: 0s)
}
