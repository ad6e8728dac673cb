import json
import ../rules/grid { Cell, Pair }
import ../solver/scenes { partway_to, truthful_scene }

test "a sheet and its seal come back from a save" (walk: Walk, scene_seed: u32, sheet_seed: u32) {
  truth = truthful_scene(scene_seed)
  sheet = partway_to(truth, sheet_seed)
  var progress = Progress()
  progress.record(walk, sheet)
  loaded = Progress.of(json.decode<Save>(json.encode(progress.save())))
  expect loaded.sheet_for(walk, truth.forest) == sheet
  expect loaded.has_solved(walk) == (sheet.board.pairs.size == truth.pairs.size)
}

test "a note that's hidden under a pair is saved too" {
  var sheet = Sheet(Forest(3, 2)), progress = Progress()
  sheet.set_note(Cell(0, 0), :fox)
  sheet.place(Pair(Cell(1, 0), :east))
  progress.record(:tale(1), sheet)
  expect progress.sheet_for(:tale(1), Forest(3, 2)) == sheet
}

test "unfinished forests go by date and size, and not by how their ids are spelled" {
  ids = [
    "thicket-2", "grove-10", "day-2026-12-31", "glade-9", "grove-9", "day-2027-01-01",
    "wildwood-1", "tale-3", "glade-009", "swamp-1",
  ]
  begun = SavedSheet { pairs: [Pair(Cell(1, 0), :east)] }
  progress = Progress.of(Save { sheets: Map.of(ids, id => (Text(id), begun)) })
  expect progress.unfinished().map(walk => walk.id()) == [
    "day-2027-01-01", "day-2026-12-31", "glade-9", "grove-9", "grove-10", "thicket-2", "wildwood-1",
  ]
}

test "made forests come last, by size and then by their number of pairs" {
  (four, five) = ("g".repeat(16), "g".repeat(25))
  ids: List<Text> = ["made-5-1-{five}", "made-4-3-{four}", "wildwood-9", "made-4-2-{four}"]
  begun = SavedSheet { pairs: [Pair(Cell(1, 0), :east)] }
  progress = Progress.of(Save { sheets: Map.of(ids, id => (Text(id), begun)) })
  expect progress.unfinished().map(walk => walk.id()) == [ids[2], ids[3], ids[1], ids[0]]
}
