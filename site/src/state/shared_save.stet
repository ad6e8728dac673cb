// How tabs share a save in the browser's storage.
//
// A tab has the save as it last saw it, and any changes of its own that haven't found room there.
// What another tab has saved always wins over those, and the player is told of whatever is dropped.
import json { Json }
import storage
import widgets/toasts
import ../puzzles/walk { Walk }
import ../words/titles { title_of }
import ./damage

// What lost its unsaved changes.
pub type Dropped = puzzle(Walk) | draft

// What differs from one save to another. A tab holds it as a `Held`, and stores it as a `Written`.
pub data Rules<Held, Written> {
  key: Text,

  // What a tab holds when nothing is saved, or when nothing is waiting to be.
  nothing: Held,

  // If this gives none, the tab keeps what it last saw.
  read: fn(Str) -> Held?,
  write: fn(Held) -> Written,

  // Takes the save that was seen, and lays the unsaved changes over it.
  overlay: fn(take Held, Held) -> Held,

  // Takes the unsaved changes, the save that was seen and a newer one, and drops those that clash.
  give_way: fn(edit Held, Held, Held) -> List<Dropped>,

  // Takes what the tab has of a saved text, and that text. It gives none if there's no damage.
  damage_notice: fn(Held, Str) -> Text?,
  overtaken_notice: Text,
}

// `on.caught_up` runs each time that the save has been looked at, so that its owner can show
// `latest`. Damage is only reported while the save is in use.
pub helper shared_save<Held: Copy + Owned, Written: Json + Copy + Owned>(
  rules: Rules<Held, Written>,
  writer: storage.slot<Written>,
  is_in_use: Bool = true,
  on.caught_up,
) {
  // A slot whose save has failed stops hearing the other tabs, so `writer` is only written to.
  live other_tabs = storage.watch(rules.key, on.outside_change: catch_up())

  // The save is looked at before every change, and a large one is slow to read. So its text is
  // kept, and is only read again when it differs.
  var seen_text = Storage.get(:local, rules.key)
  var seen = held_in(@seen_text) else rules.nothing
  var unsaved = rules.nothing

  pub live latest = rules.overlay(@seen, @unsaved)

  fn held_in(text: Text?) -> Held? {
    if text is some(saved) { rules.read(saved) } else { some(rules.nothing) }
  }

  task look_on_opening {
    run while is_in_use

    catch_up()
  }

  // Takes in what other tabs have saved.
  fn catch_up() {
    text = Storage.get(:local, rules.key)
    if text != @seen_text and held_in(text) is some(newer) {
      for lost in rules.give_way(edit @unsaved, @seen, newer) { say_dropped(lost) }

      (@seen, @seen_text) = (newer, text)
    }

    if is_in_use and text is some(saved) and rules.damage_notice(@seen, saved) is some(notice) {
      damage.report(rules.key, saved, notice)
    }

    on.caught_up()
  }

  // Makes a change, which waits in this tab if there's no room for it. A tab that's frozen doesn't
  // hear what the others save, so this looks first. If that alters the part of the page that the
  // player was changing, which `over` gives, it makes no change, says so and returns false.
  pub fn change<Part: Equal + Owned>(over: fn() -> Part, make_change: fn(edit Held)) -> Bool {
    before = over()
    catch_up()
    if over() != before {
      toasts.show(rules.overtaken_notice)
      return false
    }

    var changed = @unsaved
    make_change(edit changed)
    @unsaved = changed
    writer.set(rules.write(@latest))
    if not writer.has_failed {
      (@seen, @unsaved) = (@latest, rules.nothing)
      @seen_text = Storage.get(:local, rules.key)
    }

    true
  }
}

// This usually happens while the tab is out of sight, so it stays until it's dismissed.
fn say_dropped(lost: Dropped) {
  what = match lost {
    :puzzle(walk) => "“{title_of(walk)}”"
    :draft => "The draft"
  }

  notice = "{what} was saved in another tab, so your unsaved changes were dropped."
  toasts.show(notice, kind: :warning, duration: 0s)
}
