// What's kept in the browser between visits.
import json { Json }
import ../rules/forest { Forest }
import ../rules/grid { Cell, Pair }
import ../rules/sheet { Note, Sheet }
import ../rules/sight
import ./walk { Walk }

data SavedSheet { pairs: List<Pair> = [], notes: Map<Cell, Note> = Map() }

// Walks are named by their ids.
pub type Progress {
  sheets: Map<Text, SavedSheet> = Map(),
  solved: Set<Text> = Set(),
  last_played: Text = "",
}

pub Progress is Json

pub fn Progress.new() -> Progress {
  claim every walk: Walk { not result.has_solved(walk) }

  Progress {}
}

pub fn Progress.record(edit self, walk: Walk, sheet: Sheet) {
  // Playing a puzzle again never takes away the credit for it, or for any other.
  claim every id in old @solved { @solved.has(id) }

  // Solving a puzzle earns its seal, and nothing else does.
  claim @has_solved(walk) == ((old self).has_solved(walk) or sight.is_solved(sheet.board))
  claim @last_played == walk.id()
  claim @sheets.get(walk.id()) is some(saved)
    and saved.pairs == sheet.board.pairs
    and identical(saved.notes, sheet.notes)
  claim every id: Text {
    id == walk.id()
      or (@solved.has(id) == (old @solved).has(id)
        and identical(@sheets.get(id), (old @sheets).get(id)))
  }

  @last_played = walk.id()
  @sheets[walk.id()] = SavedSheet { pairs: sheet.board.pairs, notes: sheet.notes }
  if sight.is_solved(sheet.board) { @solved.add(walk.id()) }
}

pub fn Progress.has_solved(self, walk: Walk) -> Bool { @solved.has(walk.id()) }

// A saved game is replayed move by move, so one that has been tampered with can't break a rule.
pub fn Progress.sheet_for(self, walk: Walk, take forest: Forest) -> Sheet {
  claim result.board.forest == forest

  var sheet = Sheet(forest)
  saved = @sheets.get(walk.id()) else return sheet
  for cell, note in saved.notes { sheet.set_note(cell, note) }

  for pair in saved.pairs {
    sheet.place(pair) catch _ { continue }
  }

  sheet
}

// The puzzle that was last played, or the next chapter if that one is finished.
pub fn Progress.walk_to_resume(self) -> Walk {
  last = Walk.from_id(@last_played) else return :tale(1)
  next = last.next_chapter() else return last
  if sight.is_solved(@sheet_for(last, last.forest()).board) { next } else { last }
}
