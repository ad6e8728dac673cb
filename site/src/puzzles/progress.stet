// The player's boards and seals.
import ../rules/forest { Forest }
import ../rules/sheet { Sheet }
import ../rules/sight
import ./design { Design }
import ./save { Save, SavedSheet }
import ./walk { Puzzle, Walk, an_id_reads_back }

// Walks are named by their ids.
pub type Progress {
  sheets: Map<Text, SavedSheet> = Map(),
  solved: Set<Text> = Set(),
  last_played: Text = "",
}

pub fn Progress.new() -> Progress {
  claim every walk: Walk { not result.has_solved(walk) }

  Progress {}
}

pub fn Progress.of(save: Save) -> Progress {
  Progress { sheets: save.sheets, solved: save.solved, last_played: save.last_played }
}

pub fn Progress.save(self) -> Save {
  Save { sheets: @sheets, solved: @solved, last_played: @last_played }
}

// This is the only way that the page can save a move.
pub fn Progress.record_move(edit self, puzzle: Puzzle, sheet: Sheet) {
  require sheet.board.forest == puzzle.forest

  // A move seals a puzzle only by solving that puzzle's own forest, and changes no other's save.
  claim every walk: Walk {
    is_won = walk == puzzle.walk and sight.solves(sheet.board, walk.forest())
    @has_solved(walk) == ((old self).has_solved(walk) or is_won)
  }

  claim every walk: Walk {
    walk == puzzle.walk or identical(@sheets.get(walk.id()), (old @sheets).get(walk.id()))
  }

  prove every walk: Walk { walk == puzzle.walk or walk.id() != puzzle.walk.id() } by {
    an_id_reads_back(walk)
  }

  @record(puzzle.walk, sheet)
}

fn Progress.record(edit self, walk: Walk, sheet: Sheet) {
  // Playing a puzzle again never takes away the credit for it, or for any other.
  claim every id in old @solved { @solved.has(id) }

  // Solving a puzzle earns its seal, and nothing else does.
  claim @has_solved(walk) == ((old self).has_solved(walk) or sight.is_solved(sheet.board))
  claim @last_played == walk.id()
  claim @sheets.get(walk.id()) is some(saved)
    and saved.pairs == sheet.board.pairs
    and identical(saved.notes, sheet.notes)
  claim every id: Text {
    id == walk.id()
      or (@solved.has(id) == (old @solved).has(id)
        and identical(@sheets.get(id), (old @sheets).get(id)))
  }

  @last_played = walk.id()
  @sheets[walk.id()] = SavedSheet { pairs: sheet.board.pairs, notes: sheet.notes }
  if sight.is_solved(sheet.board) { @solved.add(walk.id()) }
}

pub fn Progress.has_solved(self, walk: Walk) -> Bool { @solved.has(walk.id()) }

// A saved game is replayed move by move, so one that has been tampered with can't break a rule.
pub fn Progress.sheet_for(self, walk: Walk, take forest: Forest) -> Sheet {
  claim result.board.forest == forest

  var sheet = Sheet(forest)
  saved = @sheets.get(walk.id()) else return sheet
  for cell, note in saved.notes { sheet.set_note(cell, note) }

  for pair in saved.pairs {
    sheet.place(pair) catch _ { continue }
  }

  sheet
}

// The puzzle that was last played, or the next chapter if that one is finished.
pub fn Progress.walk_to_resume(self) -> Walk {
  last = Walk.from_id(@last_played) else return :tale(1)
  next = last.next_chapter() else return last
  if sight.is_solved(@sheet_for(last, last.forest()).board) { next } else { last }
}

spec fn is_listed_before(first: Walk, second: Walk) -> Bool {
  match (first, second) {
    (:daily(a), :daily(b)) => a.day_number() >= b.day_number()
    (:daily(_), :wild(_, _)) => true
    (:wild(a, m), :wild(b, n)) => a.side < b.side or (a == b and m <= n)
    (:daily(_) | :wild(_, _), :made(_)) => true
    (:made(a), :made(b)) => a.side < b.side or (a.side == b.side and a.pair_count <= b.pair_count)
    else => false
  }
}

// The daily, wild and made forests that have been begun and have no seal. None has to be grown for
// this.
pub fn Progress.unfinished(self) -> List<Walk> {
  claim every walk: Walk {
    is_begun = @sheets.get(walk.id()) is some(saved) and saved.pairs.size + saved.notes.size > 0
    result.has(walk) == (walk is not :tale(_) and is_begun and not @has_solved(walk))
  }

  claim every i in 1..result.size { is_listed_before(result[i - 1], result[i]) }

  prove every walk: Walk { Walk.from_id(walk.id()) == walk } by { an_id_reads_back(walk) }
  @sheets.keys().filter_map(id => @unfinished_walk(id)).sorted_by(place_in_list)
}

fn Progress.unfinished_walk(self, id: Str) -> Walk? {
  walk = try Walk.from_id(id)
  saved = try @sheets.get(id)
  is_blank = saved.pairs.is_empty() and saved.notes.size == 0

  // Another spelling of an id, such as "glade-007", isn't the save that would be opened.
  if walk is :tale(_) or walk.id() != id or is_blank or @has_solved(walk) { return none }
  walk
}

fn place_in_list(walk: Walk) -> (Int, Int, Int) {
  match walk {
    :tale(_) => panic("a chapter is never listed")
    :daily(date) => (0, 0, -date.day_number())
    :wild(wood, seed) => (1, wood.side, seed)
    :made(design) => (2, design.side, design.pair_count)
  }
}

// Whatever two links call a puzzle, it has one seal, one board and at most one place in the list.
pub proof fn a_puzzle_has_one_save(progress: Progress, first: Design, second: Design) {
  require first.forest() == second.forest()
  claim progress.has_solved(:made(first)) == progress.has_solved(:made(second))
  claim progress.sheet_for(:made(first), first.forest())
    == progress.sheet_for(:made(second), second.forest())
  claim if progress.unfinished().has(:made(first)) and progress.unfinished().has(:made(second)) {
    first == second
  }
}
