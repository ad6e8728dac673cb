// The player's boards and seals.
import ../rules/forest { Forest }
import ../rules/sheet { Sheet }
import ../rules/sight
import ./design { Design }
import ./save { Save, SavedSheet }
import ./walk { Puzzle, Walk, a_save_id_names_one_puzzle, an_id_reads_back }

// `link` is the id of the walk under which the last move was made, so it has any name.
data Kept { link: Text, sheet: SavedSheet }

// Boards and seals are kept under `Walk.save_id`.
pub type Progress {
  boards: Map<Text, Kept> = Map(),
  solved: Set<Text> = Set(),
  last_played: Text = "",
}

pub fn Progress.new() -> Progress {
  claim every walk: Walk { not result.has_solved(walk) }

  Progress {}
}

// An older save may have one puzzle under several names.
pub fn Progress.of(save: Save) -> Progress {
  // It's sealed if any of them is.
  claim every id: Text {
    result.solved.has(id) == any link in save.solved { save_id_for(link) == id }
  }

  // It has one of their boards, with that board's name, and none of the others is fuller.
  claim every id, kept in result.boards {
    save_id_for(kept.link) == id and save.sheets.get(kept.link) == kept.sheet
  }

  claim every link, sheet in save.sheets {
    result.boards.get(save_id_for(link)) is some(kept) and not is_fuller(sheet, kept.sheet)
  }

  var boards = Map<Text, Kept>()
  for link, sheet in save.sheets {
    id = save_id_for(link)
    if boards.get(id) is some(kept) and not is_fuller(sheet, kept.sheet) { continue }
    boards[id] = Kept { link, sheet }
  }

  var solved = Set<Text>()
  for link in save.solved { solved.add(save_id_for(link)) }

  Progress { boards, solved, last_played: save.last_played }
}

// Another spelling of an id, such as "glade-007", is no walk's save, and is left as it is.
fn save_id_for(link: Str) -> Text {
  claim every walk: Walk {
    if walk.id() == link { result == walk.save_id() }
  } by {
    an_id_reads_back(walk)
  }

  if Walk.from_id(link) is some(walk) and walk.id() == link { walk.save_id() } else { link }
}

fn is_fuller(sheet: SavedSheet, other: SavedSheet) -> Bool {
  claim if sheet.pairs.size != other.pairs.size {
    result == (sheet.pairs.size > other.pairs.size)
  } else {
    result == (sheet.notes.size > other.notes.size)
  }

  (sheet.pairs.size, sheet.notes.size) > (other.pairs.size, other.notes.size)
}

pub fn Progress.save(self) -> Save {
  sheets = Map.of(@boards.values(), kept => (kept.link, kept.sheet))
  Save { sheets, solved: @solved, last_played: @last_played }
}

// This is the only way that the page can save a move.
pub fn Progress.record_move(edit self, puzzle: Puzzle, sheet: Sheet) {
  require sheet.board.forest == puzzle.forest

  // A move seals a puzzle only by solving that puzzle's own forest, and changes no other's save.
  claim every walk: Walk {
    is_won = walk.is_same_puzzle(puzzle.walk) and sight.solves(sheet.board, walk.forest())
    @has_solved(walk) == ((old self).has_solved(walk) or is_won)
  }

  claim every walk: Walk {
    walk.is_same_puzzle(puzzle.walk)
      or identical(@boards.get(walk.save_id()), (old @boards).get(walk.save_id()))
  }

  prove every walk: Walk {
    walk.is_same_puzzle(puzzle.walk) == (walk.save_id() == puzzle.walk.save_id())
  } by {
    a_save_id_names_one_puzzle(walk, puzzle.walk)
  }

  @record(puzzle.walk, sheet)
}

fn Progress.record(edit self, walk: Walk, sheet: Sheet) {
  // Playing a puzzle again never takes away the credit for it, or for any other.
  claim every id in old @solved { @solved.has(id) }

  // Solving a puzzle earns its seal, and nothing else does.
  claim @has_solved(walk) == ((old self).has_solved(walk) or sight.is_solved(sheet.board))
  claim @last_played == walk.id()
  claim @boards.get(walk.save_id()) is some(kept)
    and kept.link == walk.id()
    and kept.sheet.pairs == sheet.board.pairs
    and identical(kept.sheet.notes, sheet.notes)
  claim every id: Text {
    id == walk.save_id()
      or (@solved.has(id) == (old @solved).has(id)
        and identical(@boards.get(id), (old @boards).get(id)))
  }

  saved = SavedSheet { pairs: sheet.board.pairs, notes: sheet.notes }
  @last_played = walk.id()
  @boards[walk.save_id()] = Kept { link: walk.id(), sheet: saved }
  if sight.is_solved(sheet.board) { @solved.add(walk.save_id()) }
}

// The saved progress, with a tab's unsaved moves laid over it.
pub fn Progress.with_moves(take self, unsaved: Progress) -> Progress {
  // It has every seal, and every saved board that those moves weren't made on.
  claim every id: Text {
    result.solved.has(id) == (@solved.has(id) or unsaved.solved.has(id))
  }

  claim every id: Text {
    result.boards.get(id)
      == if unsaved.boards.has(id) { unsaved.boards.get(id) } else { @boards.get(id) }
  }

  for id, kept in unsaved.boards { @boards[id] = kept }
  for id in unsaved.solved { @solved.add(id) }

  if not unsaved.last_played.is_empty() { @last_played = unsaved.last_played }
  self
}

// Drops these unsaved moves from each puzzle that another tab has saved since `seen`, and returns
// the links that they were made under.
pub fn Progress.give_way(edit self, seen: Progress, newer: Progress) -> List<Text> {
  // What's left can't replace a board that this tab hasn't seen.
  claim every id, _ in @boards {
    not newer.boards.has(id) or newer.boards.get(id) == seen.boards.get(id)
  }

  // Nothing is dropped without a word, nor from a puzzle whose save is as it was.
  claim every id, kept in old @boards {
    is_kept = @boards.get(id) == kept and @solved.has(id) == (old @solved).has(id)
    is_unchanged =
      newer.boards.get(id) == seen.boards.get(id) and newer.solved.has(id) == seen.solved.has(id)
    is_kept or (result.has(kept.link) and not is_unchanged)
  }

  overtaken = @boards.keys().filter(id => newer.has_saved_since(seen, id))
  links = overtaken.filter_map(id => @boards.get(id)?.link)
  @boards.retain((id, _) => not overtaken.has(id))
  @solved.retain(id => not overtaken.has(id))
  links
}

// No tab removes a board or a seal, so one that's gone was erased or damaged.
fn Progress.has_saved_since(self, seen: Progress, id: Text) -> Bool {
  (@boards.has(id) and @boards.get(id) != seen.boards.get(id))
    or (@solved.has(id) and not seen.solved.has(id))
}

pub fn Progress.is_empty(self) -> Bool { @boards.size == 0 and @solved.size == 0 }

pub fn Progress.has_solved(self, walk: Walk) -> Bool { @solved.has(walk.save_id()) }

// A saved game is replayed move by move, so one that has been tampered with can't break a rule.
pub fn Progress.sheet_for(self, walk: Walk, take forest: Forest) -> Sheet {
  claim result.board.forest == forest

  var sheet = Sheet(forest)
  kept = @boards.get(walk.save_id()) else return sheet
  for cell, note in kept.sheet.notes { sheet.set_note(cell, note) }

  for pair in kept.sheet.pairs {
    sheet.place(pair) catch _ { continue }
  }

  sheet
}

// The puzzle that was last played, or the next chapter if that one is finished.
pub fn Progress.walk_to_resume(self) -> Walk {
  last = Walk.from_id(@last_played) else return :tale(1)
  next = last.next_chapter() else return last
  if sight.is_solved(@sheet_for(last, last.forest()).board) { next } else { last }
}

spec fn is_listed_before(first: Walk, second: Walk) -> Bool {
  match (first, second) {
    (:daily(a), :daily(b)) => a.day_number() >= b.day_number()
    (:daily(_), :wild(_, _)) => true
    (:wild(a, m), :wild(b, n)) => a.side < b.side or (a == b and m <= n)
    (:daily(_) | :wild(_, _), :made(_)) => true
    (:made(a), :made(b)) => a.side < b.side or (a.side == b.side and a.pair_count <= b.pair_count)
    else => false
  }
}

// The daily, wild and made forests that have been begun and have no seal, each under the name of
// its last move. None has to be grown for this.
pub fn Progress.unfinished(self) -> List<Walk> {
  claim every walk: Walk {
    is_begun = @boards.get(walk.save_id()) is some(kept)
      and kept.link == walk.id()
      and kept.sheet.pairs.size + kept.sheet.notes.size > 0
    result.has(walk) == (walk is not :tale(_) and is_begun and not @has_solved(walk))
  }

  claim every i in 1..result.size { is_listed_before(result[i - 1], result[i]) }

  prove every walk: Walk { Walk.from_id(walk.id()) == walk } by { an_id_reads_back(walk) }
  @boards.keys().filter_map(id => @unfinished_walk(id)).sorted_by(place_in_list)
}

fn Progress.unfinished_walk(self, id: Str) -> Walk? {
  kept = try @boards.get(id)
  walk = try Walk.from_id(kept.link)

  // Another spelling of an id isn't the save that would be opened.
  if walk.id() != kept.link or walk.save_id() != id { return none }
  is_blank = kept.sheet.pairs.is_empty() and kept.sheet.notes.size == 0
  if walk is :tale(_) or is_blank or @has_solved(walk) { return none }
  walk
}

fn place_in_list(walk: Walk) -> (Int, Int, Int) {
  match walk {
    :tale(_) => panic("a chapter is never listed")
    :daily(date) => (0, 0, -date.day_number())
    :wild(wood, seed) => (1, wood.side, seed)
    :made(design) => (2, design.side, design.pair_count)
  }
}

// Whatever two links call a puzzle, it has one seal, one board and at most one place in the list.
pub proof fn a_puzzle_has_one_save(progress: Progress, first: Design, second: Design) {
  require first.forest() == second.forest()
  claim progress.has_solved(:made(first)) == progress.has_solved(:made(second))
  claim progress.sheet_for(:made(first), first.forest())
    == progress.sheet_for(:made(second), second.forest())
  claim if progress.unfinished().has(:made(first)) and progress.unfinished().has(:made(second)) {
    first == second
  }

  a_save_id_names_one_puzzle(:made(first), :made(second))
}
