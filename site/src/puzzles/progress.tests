import ../solver/scenes { partway_to, truthful_scene }

test "a sheet and its seal come back from a save" (walk: Walk, scene_seed: u32, sheet_seed: u32) {
  truth = truthful_scene(scene_seed)
  sheet = partway_to(truth, sheet_seed)
  var progress = Progress()
  progress.record(walk, sheet)
  loaded = json.decode<Progress>(json.encode(progress))
  expect loaded.sheet_for(walk, truth.forest) == sheet
  expect loaded.has_solved(walk) == (sheet.board.pairs.size == truth.pairs.size)
}

test "a note that's hidden under a pair is saved too" {
  var sheet = Sheet(Forest(3, 2)), progress = Progress()
  sheet.set_note(Cell(0, 0), :fox)
  sheet.place(Pair(Cell(1, 0), :east))
  progress.record(:tale(1), sheet)
  expect progress.sheet_for(:tale(1), Forest(3, 2)) == sheet
}
