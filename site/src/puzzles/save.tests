import ./sample_saves { boards, junk, save_with, sealed }

fn salvaged(text: Str) -> Save { Save.read(text) else panic("it was all lost") }
fn intact() -> Save { salvaged(save_with("", "")) }

// The damage tests start from the very text that the page would write.
expect json.encode(intact()) == save_with("", "")

test "junk anywhere in one board leaves the other boards, the seals and the last puzzle" {
  set_time_limit(2m)
  (victim, board) = boards[each(0..boards.size)]
  whole = intact()
  for from in 0..board.size {
    for to in [from, from + 1, board.size] {
      for filler in junk {
        found = salvaged(save_with(victim, "{board[..from]}{filler}{board[to..]}"))
        expect found.solved == whole.solved and found.last_played == whole.last_played
        expect whole.sheets.all((id, saved) => id == victim or found.sheets.get(id) == saved)
      }
    }
  }
}

test "a board that can't be read is dropped whole" {
  (right, wrong) = each((`"fox"]`, `"cat"]`), (`"y":5`, `"x":5`), (`"south"`, `"sout`))
  found = salvaged(save_with("wildwood-3", boards[2].1.replace(right, wrong)))
  expect found.sheets.keys() == ["tale-2", "day-2027-01-08"]
}

test "a seal that can't be read costs no other, and no board" {
  found = salvaged(save_with("", "").replace(`"tale-1"`, each("7", "null", "[]", "tale")))
  expect found.solved == Set.of(sealed[1..]) and found.sheets == intact().sheets
}

test "a misspelled name counts as damage" {
  name = each("sheets", "pairs", "notes", "solved", "last_played")
  expect is_intact(save_with("", "")) and not is_intact(save_with("", "").replace(name, "oops"))
}

test "a save that's cut off starts afresh, unless every board and seal is known to be there" {
  whole = save_with("", "")
  enough = whole.size - `":"tale-2"}`.size
  for size in 0..enough { expect Save.read(whole[..size]) is none }
  for size in enough..whole.size {
    expect Save { ..salvaged(whole[..size]), last_played: "tale-2" } == intact()
  }
}

test "quotes and brackets that are missing cost nothing, and nor does a comma between seals" {
  (right, wrong) = each(
    (`"south"`, `"south`),
    (`"tale-1"`, "tale-1"),
    (`]`, ""),
    (`"tale-1","`, `"tale-1,`),
    (`"tale-1",`, `"tale-1"`),
  )
  expect salvaged(save_with("", "").replace(right, wrong)) == intact()
}

test "an id with a bracket in it doesn't take the place of a sound one, or stay in the save" {
  damaged = save_with("", "").replace(each("day-2027-01-08", "glade-0"), "tale-2]")
  expect salvaged(damaged).sheets.get("tale-2") == intact().sheets.get("tale-2")
  expect is_intact(json.encode(salvaged(damaged)))
}

fn with_a_named_forest() -> Save {
  var save = intact()
  id = "made-4-1-n4475736b-ggggaggtggggg1gg"
  save.sheets[id] = SavedSheet {
    pairs: [Pair(Cell(1, 1), :west), Pair(Cell(2, 3), :east)],
    notes: Map(),
  }

  save.sheets["tale-12"] = SavedSheet {}

  // A quote in the middle of "tale-12" mustn't leave a seal for "tale-1".
  Save { ..save, solved: Set.of([Text("tale-12"), Text(id)]), last_played: id }
}

test "a stray quote or bracket is noticed and costs nothing, wherever it falls" {
  set_time_limit(2m)
  save = each(intact(), with_a_named_forest(), Save { ..intact(), solved: Set() }, Save {})
  whole = json.encode(save)
  for at in 0..=whole.size {
    for stray in ["\"", "[", "]", "\{", "\}"] {
      damaged = "{whole[..at]}{stray}{whole[at..]}"
      expect Save.read(damaged) == save and not is_intact(damaged)
    }
  }
}
