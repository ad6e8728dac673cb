import ../rules/forest { Forest }
import ../rules/helpers { at, pair }
import ./scenes { large_scene, partway_to, truthful_scene }

test "nobody ever objects to the truth" (scene_seed: u32, sheet_seed: u32) {
  truth = if each(false, true) { large_scene(scene_seed) } else { truthful_scene(scene_seed) }
  sheet = partway_to(truth, sheet_seed)
  outlook = Outlook(sheet)
  expect outlook.objection(truth.forest.witnesses()) is none
  for missing in truth.pairs.filter(real => not sheet.board.pairs.has(real)) {
    expect outlook.fits(missing)
    expect outlook.with_pair(missing).objection(truth.forest.witnesses()) is none
  }
}

// Supposes one pair, in a clearing with one witness in its top left corner.
fn fault_of(supposed: Pair, report: Str, pair_count: Size = 2) -> Fault? {
  forest = Forest.from_map(pair_count, "{report} . . .\n. . . .\n. . . .\n. . . .")
  Outlook(Sheet(forest)).with_pair(supposed).objection(forest.witnesses())?.fault
}

expect fault_of(pair("B1", :north), "0") == :sees_too_many
expect fault_of(pair("B1", :west), "1") == :would_run
expect fault_of(pair("B1", :north), "1!") == :would_stay
expect fault_of(pair("C1", :east), "2") == :sees_too_few
expect fault_of(pair("D4", :east), "2") == :foxes_run_out

test "a calm witness doesn't rule out a pair that another could hide" {
  expect fault_of(pair("C1", :west), "1", pair_count: 2) is none
  expect fault_of(pair("C1", :west), "1", pair_count: 1) == :would_run
}

test "a noted fox has to keep a square for his tiger" {
  var sheet = Sheet(Forest.from_map(2, ". . .\n# . .\n. . ."))
  sheet.set_note(at("A1"), :fox)
  objection = Outlook(sheet).with_pair(pair("C1", :east)).objection([])
  expect objection == Objection { cell: at("A1"), fault: :no_escort }
}
