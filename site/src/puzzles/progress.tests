import json
import ../rules/grid { Cell, Pair }
import ../rules/sheet { Note }
import ../solver/scenes { partway_to, truthful_scene }

test "a sheet and its seal come back from a save" (walk: Walk, scene_seed: u32, sheet_seed: u32) {
  truth = truthful_scene(scene_seed)
  sheet = partway_to(truth, sheet_seed)
  var progress = Progress()
  progress.record(walk, sheet)
  loaded = Progress.of(json.decode<Save>(json.encode(progress.save())))
  expect loaded.sheet_for(walk, truth.forest) == sheet
  expect loaded.has_solved(walk) == (sheet.board.pairs.size == truth.pairs.size)
}

test "a note that's hidden under a pair is saved too" {
  var sheet = Sheet(Forest(3, 2)), progress = Progress()
  sheet.set_note(Cell(0, 0), :fox)
  sheet.place(Pair(Cell(1, 0), :east))
  progress.record(:tale(1), sheet)
  expect progress.sheet_for(:tale(1), Forest(3, 2)) == sheet
}

test "unfinished forests go by date and size, and not by how their ids are spelled" {
  ids = [
    "thicket-2", "grove-10", "day-2026-12-31", "glade-9", "grove-9", "day-2027-01-01",
    "wildwood-1", "tale-3", "glade-009", "swamp-1",
  ]
  begun = SavedSheet { pairs: [Pair(Cell(1, 0), :east)] }
  progress = Progress.of(Save { sheets: Map.of(ids, id => (Text(id), begun)) })
  expect progress.unfinished().map(walk => walk.id()) == [
    "day-2027-01-01", "day-2026-12-31", "glade-9", "grove-9", "grove-10", "thicket-2", "wildwood-1",
  ]
}

test "made forests come last, by size and then by their number of pairs" {
  (four, five) = ("g".repeat(16), "g".repeat(25))
  ids: List<Text> = ["made-5-1-{five}", "made-4-3-{four}", "wildwood-9", "made-4-2-{four}"]
  begun = SavedSheet { pairs: [Pair(Cell(1, 0), :east)] }
  progress = Progress.of(Save { sheets: Map.of(ids, id => (Text(id), begun)) })
  expect progress.unfinished().map(walk => walk.id()) == [ids[2], ids[3], ids[1], ids[0]]
}

test "of a puzzle's boards, the one with the most pairs is kept, and then the most notes" {
  pair = Pair(Cell(1, 1), :west)
  notes =
    List.filled_by(4, count => Map.of(List.filled_by(count, x => x), x => (Cell(x, 0), Note.fox)))
  var sheets: List<(Text, SavedSheet)> = [
    ("made-4-1-n41-ggggaggtggggg1gg", SavedSheet { pairs: [pair], notes: notes[2] }),
    ("made-4-1-n42-ggggaggtggggg1gg", SavedSheet { pairs: [pair], notes: notes[1] }),
    ("made-4-1-ggggaggtggggg1gg", SavedSheet { notes: notes[3] }),
  ]
  fullest = copy sheets[0]
  sheets.swap(0, each(0..3))
  saved = Progress.of(Save { sheets: Map.of(sheets, entry => entry) }).save()
  expect saved.sheets == Map.of([fullest], entry => entry)
}

test "what no walk is saved under is written back as it was" {
  ids: List<Text> = ["glade-009", "swamp-1", "made-04-1-n41-ggggaggtggggg1gg"]
  save = Save { sheets: Map.of(ids, id => (id, SavedSheet {})), solved: Set.of(ids) }
  expect Progress.of(save).save() == save
}
