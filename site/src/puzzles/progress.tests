import ../solver/scenes { partway_to, truthful_scene }
import ./damaged { boards, junk, save_with, sealed }

test "a sheet and its seal come back from a save" (walk: Walk, scene_seed: u32, sheet_seed: u32) {
  truth = truthful_scene(scene_seed)
  sheet = partway_to(truth, sheet_seed)
  var progress = Progress()
  progress.record(walk, sheet)
  loaded = json.decode<Progress>(json.encode(progress))
  expect loaded.sheet_for(walk, truth.forest) == sheet
  expect loaded.has_solved(walk) == (sheet.board.pairs.size == truth.pairs.size)
}

test "a note that's hidden under a pair is saved too" {
  var sheet = Sheet(Forest(3, 2)), progress = Progress()
  sheet.set_note(Cell(0, 0), :fox)
  sheet.place(Pair(Cell(1, 0), :east))
  progress.record(:tale(1), sheet)
  expect progress.sheet_for(:tale(1), Forest(3, 2)) == sheet
}

fn salvaged(text: Str) -> Progress { Progress.read(text) else panic("it was all lost") }
fn intact() -> Progress { salvaged(save_with("", "")) }

// The damage tests start from the very text that the page would write.
expect json.encode(intact()) == save_with("", "")

test "junk anywhere in one board leaves the other boards, the seals and the last puzzle" {
  set_time_limit(2m)
  (victim, board) = boards[each(0..boards.size)]
  whole = intact()
  for from in 0..board.size {
    for to in [from, from + 1, board.size] {
      for filler in junk {
        found = salvaged(save_with(victim, "{board[..from]}{filler}{board[to..]}"))
        expect found.solved == whole.solved and found.last_played == whole.last_played
        expect whole.sheets.all((id, saved) => id == victim or found.sheets.get(id) == saved)
      }
    }
  }
}

test "a board that can't be read is dropped whole" {
  (right, wrong) = each((`"fox"]`, `"cat"]`), (`"y":5`, `"x":5`), (`"south"`, `"south`))
  found = salvaged(save_with("wildwood-3", boards[2].1.replace(right, wrong)))
  expect found.sheets.keys() == ["tale-2", "day-2027-01-08"]
}

test "a seal that can't be read costs no other, and no board" {
  found = salvaged(save_with("", "").replace(`"tale-1"`, each("7", "null", "[]", "tale-1")))
  expect found.solved == Set.of(sealed[1..]) and found.sheets == intact().sheets
}

test "a misspelled name counts as damage" {
  name = each("sheets", "pairs", "notes", "solved", "last_played")
  expect is_intact(save_with("", "")) and not is_intact(save_with("", "").replace(name, "oops"))
}

test "a save that's cut off anywhere starts afresh" {
  whole = save_with("", "")
  for size in 0..whole.size { expect Progress.read(whole[..size]) is none }
}

test "unfinished forests go by date and size, and not by how their ids are spelled" {
  ids = [
    "thicket-2", "grove-10", "day-2026-12-31", "glade-9", "grove-9", "day-2027-01-01",
    "wildwood-1", "tale-3", "glade-009", "swamp-1",
  ]
  begun = SavedSheet { pairs: [Pair(Cell(1, 0), :east)] }
  progress = Progress { sheets: Map.of(ids, id => (Text(id), begun)) }
  expect progress.unfinished().map(walk => walk.id()) == [
    "day-2027-01-01", "day-2026-12-31", "glade-9", "grove-9", "grove-10", "thicket-2", "wildwood-1",
  ]
}

test "made forests come last, by size and then by their number of pairs" {
  (four, five) = ("g".repeat(16), "g".repeat(25))
  ids: List<Text> = ["made-5-1-{five}", "made-4-3-{four}", "wildwood-9", "made-4-2-{four}"]
  begun = SavedSheet { pairs: [Pair(Cell(1, 0), :east)] }
  progress = Progress { sheets: Map.of(ids, id => (Text(id), begun)) }
  expect progress.unfinished().map(walk => walk.id()) == [ids[2], ids[3], ids[1], ids[0]]
}
