// Tells the player of a damaged save, and keeps its text aside before a move can replace it.
import widgets/toasts
import ../puzzles/progress { is_intact }

pub const save_key = "progress"

var reported: Text? = none

task check_on_loading { check() }

pub fn check() {
  text = Storage.get(:local, save_key) else return
  if is_intact(text) { return }

  // If there's no room now, this is tried again before the next move is saved.
  _ = Storage.set(:local, "{save_key}.unread", text)
  if @reported == text { return }
  @reported = text
  toasts.show(
    "Something in your saved progress couldn't be read. Whatever could be read is still here.",
    kind: :warning,
    duration: 0s,
  )
}
