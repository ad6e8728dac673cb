// The puzzle that's being played.
import widgets/toasts
import ../puzzles/tale
import ../rules/board { Refusal }
import ../rules/grid { Cell, Pair }
import ../rules/sheet { Sheet }
import ../words/phrases { why_refused }

pub var sheet = Sheet(tale.chapters[0].forest)

pub live board = @sheet.board
pub live forest = @board.forest

// Returns false, and tells the player why, if the pair can't stand there.
pub fn place(pair: Pair) -> ignorable Bool {
  var changed = @sheet
  changed.place(pair) catch refusal {
    refuse(refusal)
    return false
  }

  play(changed)
  true
}

pub fn refuse(refusal: Refusal) { toasts.show(why_refused(refusal), duration: 4s) }

pub fn erase(cell: Cell) {
  var changed = @sheet
  changed.erase(cell)
  play(changed)
}

fn play(take changed: Sheet) { @sheet = changed }
