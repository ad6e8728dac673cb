// Tells the player of a damaged save, and keeps its text aside before a move can replace it.
import widgets/toasts

// The damaged text that was last reported under each key.
var reported = Map<Text, Text>()

pub fn report(key: Str, text: Str, notice: Str) {
  // If there's no room now, this is tried again before the next move is saved.
  _ = Storage.set(:local, "{key}.unread", text)
  if @reported.get(key) == text { return }
  @reported[key] = text
  toasts.show(notice, kind: :warning, duration: 0s)
}
