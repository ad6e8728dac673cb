// The player's boards and seals.
import ../rules/forest { Forest }
import ../rules/sheet { Sheet }
import ../rules/sight
import ./design { Design }
import ./save { Save, SavedSheet }
import ./walk { Puzzle, PuzzleId, Walk, WalkId, a_puzzle_id_names_one_puzzle, an_id_reads_back }

// `walk_id` is that of the last move on this board, so it has the name that's listed.
data Kept { walk_id: WalkId, sheet: SavedSheet }

pub type Progress {
  boards: Map<PuzzleId, Kept> = Map(),
  solved: Set<PuzzleId> = Set(),
  last_played: WalkId = "",
}

pub fn Progress.new() -> Progress {
  claim every walk: Walk { not result.has_solved(walk) }

  Progress {}
}

// An older save may have one puzzle under several names.
pub fn Progress.of(save: Save) -> Progress {
  // It's sealed if any of them is.
  claim every puzzle_id: PuzzleId {
    result.solved.has(puzzle_id)
      == any walk_id in save.solved { puzzle_id_for(walk_id) == puzzle_id }
  }

  // It has one of their boards, with that board's name, and none of the others is fuller.
  claim every puzzle_id, kept in result.boards {
    puzzle_id_for(kept.walk_id) == puzzle_id and save.sheets.get(kept.walk_id) == kept.sheet
  }

  claim every walk_id, sheet in save.sheets {
    result.boards.get(puzzle_id_for(walk_id)) is some(kept) and not is_fuller(sheet, kept.sheet)
  }

  var boards = Map<PuzzleId, Kept>()
  for walk_id, sheet in save.sheets {
    puzzle_id = puzzle_id_for(walk_id)
    if boards.get(puzzle_id) is some(kept) and not is_fuller(sheet, kept.sheet) { continue }
    boards[puzzle_id] = Kept { walk_id, sheet }
  }

  var solved = Set<PuzzleId>()
  for walk_id in save.solved { solved.add(puzzle_id_for(walk_id)) }

  Progress { boards, solved, last_played: save.last_played }
}

// Another spelling of an id, such as "glade-007", is no walk's save, and is left as it is.
fn puzzle_id_for(walk_id: Str) -> PuzzleId {
  claim every walk: Walk {
    if walk.id() == walk_id { result == walk.puzzle_id() }
  } by {
    an_id_reads_back(walk)
  }

  if Walk.from_id(walk_id) is some(walk) and walk.id() == walk_id {
    walk.puzzle_id()
  } else {
    PuzzleId(walk_id)
  }
}

fn is_fuller(sheet: SavedSheet, other: SavedSheet) -> Bool {
  claim if sheet.pairs.size != other.pairs.size {
    result == (sheet.pairs.size > other.pairs.size)
  } else {
    result == (sheet.notes.size > other.notes.size)
  }

  (sheet.pairs.size, sheet.notes.size) > (other.pairs.size, other.notes.size)
}

pub fn Progress.save(self) -> Save {
  sheets = Map.of(@boards.values(), kept => (kept.walk_id, kept.sheet))
  var solved = Set<WalkId>()
  for puzzle_id in @solved { solved.add(Text(puzzle_id)) }

  Save { sheets, solved, last_played: @last_played }
}

// This is the only way that the page can save a move.
pub fn Progress.record_move(edit self, puzzle: Puzzle, sheet: Sheet) {
  require sheet.board.forest == puzzle.forest

  // A move seals a puzzle only by solving that puzzle's own forest, and changes no other's save.
  claim every walk: Walk {
    is_won = walk.is_same_puzzle(puzzle.walk) and sight.solves(sheet.board, walk.forest())
    @has_solved(walk) == ((old self).has_solved(walk) or is_won)
  }

  claim every walk: Walk {
    walk.is_same_puzzle(puzzle.walk)
      or identical(@boards.get(walk.puzzle_id()), (old @boards).get(walk.puzzle_id()))
  }

  prove every walk: Walk {
    walk.is_same_puzzle(puzzle.walk) == (walk.puzzle_id() == puzzle.walk.puzzle_id())
  } by {
    a_puzzle_id_names_one_puzzle(walk, puzzle.walk)
  }

  @record(puzzle.walk, sheet)
}

fn Progress.record(edit self, walk: Walk, sheet: Sheet) {
  // Solving a puzzle earns its seal, and nothing else does. No seal is ever taken away.
  claim @has_solved(walk) == ((old self).has_solved(walk) or sight.is_solved(sheet.board))
  claim @last_played == walk.id()
  claim @boards.get(walk.puzzle_id()) is some(kept)
    and kept.walk_id == walk.id()
    and kept.sheet.pairs == sheet.board.pairs
    and identical(kept.sheet.notes, sheet.notes)
  claim every puzzle_id: PuzzleId {
    puzzle_id == walk.puzzle_id()
      or (@solved.has(puzzle_id) == (old @solved).has(puzzle_id)
        and identical(@boards.get(puzzle_id), (old @boards).get(puzzle_id)))
  }

  saved = SavedSheet { pairs: sheet.board.pairs, notes: sheet.notes }
  @last_played = walk.id()
  @boards[walk.puzzle_id()] = Kept { walk_id: walk.id(), sheet: saved }
  if sight.is_solved(sheet.board) { @solved.add(walk.puzzle_id()) }
}

// The saved progress, with a tab's unsaved moves laid over it.
pub fn Progress.with_moves(take self, unsaved: Progress) -> Progress {
  // It has every seal, and every saved board that those moves weren't made on.
  claim every puzzle_id: PuzzleId {
    result.solved.has(puzzle_id) == (@solved.has(puzzle_id) or unsaved.solved.has(puzzle_id))
  }

  claim every puzzle_id: PuzzleId {
    result.boards.get(puzzle_id)
      == if unsaved.boards.has(puzzle_id) {
        unsaved.boards.get(puzzle_id)
      } else {
        @boards.get(puzzle_id)
      }
  }

  for puzzle_id, kept in unsaved.boards { @boards[puzzle_id] = kept }
  for puzzle_id in unsaved.solved { @solved.add(puzzle_id) }

  if not unsaved.last_played.is_empty() { @last_played = unsaved.last_played }
  self
}

// Drops these unsaved moves from each puzzle that another tab has saved since `seen`, and returns
// the ids of the walks that they were made on.
pub fn Progress.give_way(edit self, seen: Progress, newer: Progress) -> List<WalkId> {
  // What's left can't replace a board that this tab hasn't seen.
  claim every puzzle_id, _ in @boards {
    not newer.boards.has(puzzle_id) or newer.boards.get(puzzle_id) == seen.boards.get(puzzle_id)
  }

  // Nothing is dropped without a word, nor from a puzzle whose save is as it was.
  claim every puzzle_id, kept in old @boards {
    is_kept =
      @boards.get(puzzle_id) == kept and @solved.has(puzzle_id) == (old @solved).has(puzzle_id)
    is_unchanged = newer.boards.get(puzzle_id) == seen.boards.get(puzzle_id)
      and newer.solved.has(puzzle_id) == seen.solved.has(puzzle_id)
    is_kept or (result.has(kept.walk_id) and not is_unchanged)
  }

  overtaken = @boards.keys().filter(puzzle_id => newer.has_saved_since(seen, puzzle_id))
  walk_ids = overtaken.filter_map(puzzle_id => @boards.get(puzzle_id)?.walk_id)
  @boards.retain((puzzle_id, _) => not overtaken.has(puzzle_id))
  @solved.retain(puzzle_id => not overtaken.has(puzzle_id))
  walk_ids
}

// No tab removes a board or a seal, so one that's gone was erased or damaged.
fn Progress.has_saved_since(self, seen: Progress, puzzle_id: PuzzleId) -> Bool {
  (@boards.has(puzzle_id) and @boards.get(puzzle_id) != seen.boards.get(puzzle_id))
    or (@solved.has(puzzle_id) and not seen.solved.has(puzzle_id))
}

pub fn Progress.is_empty(self) -> Bool { @boards.size == 0 and @solved.size == 0 }

pub fn Progress.has_solved(self, walk: Walk) -> Bool { @solved.has(walk.puzzle_id()) }

// A saved game is replayed move by move, so one that has been tampered with can't break a rule.
pub fn Progress.sheet_for(self, walk: Walk, take forest: Forest) -> Sheet {
  claim result.board.forest == forest

  var sheet = Sheet(forest)
  kept = @boards.get(walk.puzzle_id()) else return sheet
  for cell, note in kept.sheet.notes { sheet.set_note(cell, note) }

  for pair in kept.sheet.pairs {
    sheet.place(pair) catch _ { continue }
  }

  sheet
}

// The puzzle that was last played, or the next chapter if that one is finished.
pub fn Progress.walk_to_resume(self) -> Walk {
  last = Walk.from_id(@last_played) else return :tale(1)
  next = last.next_chapter() else return last
  if sight.is_solved(@sheet_for(last, last.forest()).board) { next } else { last }
}

spec fn is_listed_before(first: Walk, second: Walk) -> Bool {
  match (first, second) {
    (:daily(a), :daily(b)) => a.day_number() >= b.day_number()
    (:daily(_), :wild(_, _)) => true
    (:wild(a, m), :wild(b, n)) => a.side < b.side or (a == b and m <= n)
    (:daily(_) | :wild(_, _), :made(_)) => true
    (:made(a), :made(b)) => a.side < b.side or (a.side == b.side and a.pair_count <= b.pair_count)
    else => false
  }
}

// The daily, wild and made forests that have been begun and have no seal, each under the name of
// its last move. None has to be grown for this.
pub fn Progress.unfinished(self) -> List<Walk> {
  claim every walk: Walk {
    is_begun = @boards.get(walk.puzzle_id()) is some(kept)
      and kept.walk_id == walk.id()
      and kept.sheet.pairs.size + kept.sheet.notes.size > 0
    result.has(walk) == (walk is not :tale(_) and is_begun and not @has_solved(walk))
  }

  claim every i in 1..result.size { is_listed_before(result[i - 1], result[i]) }

  prove every walk: Walk { Walk.from_id(walk.id()) == walk } by { an_id_reads_back(walk) }
  @boards.keys().filter_map(puzzle_id => @unfinished_walk(puzzle_id)).sorted_by(place_in_list)
}

fn Progress.unfinished_walk(self, puzzle_id: PuzzleId) -> Walk? {
  kept = try @boards.get(puzzle_id)
  walk = try Walk.from_id(kept.walk_id)

  // Another spelling of an id isn't the save that would be opened.
  if walk.id() != kept.walk_id or walk.puzzle_id() != puzzle_id { return none }
  is_blank = kept.sheet.pairs.is_empty() and kept.sheet.notes.size == 0
  if walk is :tale(_) or is_blank or @has_solved(walk) { return none }
  walk
}

fn place_in_list(walk: Walk) -> (Int, Int, Int) {
  match walk {
    :tale(_) => panic("a chapter is never listed")
    :daily(date) => (0, 0, -date.day_number())
    :wild(wood, seed) => (1, wood.side, seed)
    :made(design) => (2, design.side, design.pair_count)
  }
}

// Whatever two links call a puzzle, it has one seal, one board and at most one place in the list.
pub proof fn a_puzzle_has_one_save(progress: Progress, first: Design, second: Design) {
  require first.forest() == second.forest()
  claim progress.has_solved(:made(first)) == progress.has_solved(:made(second))
  claim progress.sheet_for(:made(first), first.forest())
    == progress.sheet_for(:made(second), second.forest())
  claim if progress.unfinished().has(:made(first)) and progress.unfinished().has(:made(second)) {
    first == second
  }

  a_puzzle_id_names_one_puzzle(:made(first), :made(second))
}
