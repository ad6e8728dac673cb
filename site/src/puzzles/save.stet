// The player's progress as it's kept in the browser, and what can be read of that if it's damaged.
import json { Json }
import ../rules/grid { Cell, Pair }
import ../rules/sheet { Note }
import ./walk { Walk }

pub data SavedSheet { pairs: List<Pair> = [], notes: Map<Cell, Note> = Map() }

// Walks are named by their ids.
pub data Save {
  sheets: Map<Text, SavedSheet> = Map(),
  solved: Set<Text> = Set(),
  last_played: Text = "",
}

pub SavedSheet is Json
pub Save is Json

// This is strict, so that a misspelled name doesn't pass for a board with nothing on it.
pub fn is_intact(text: Str) -> Bool {
  _ = json.decode_strict<Save>(text) catch _ { return false }
  true
}

// Every board and seal that can be read in a save, or none if it can't be read at all.
pub fn Save.read(text: Str) -> Save? {
  claim if json.try_decode<Save>(text) is some(whole) { identical(result, some(whole)) }

  if json.try_decode<Save>(text) is some(whole) { return whole }
  options = json.Options { allow_duplicates: true, keep_deeper_raw: true }
  doc = json.parse_with(text, options) catch _ { return pick_out(text) }
  var save = Save { last_played: doc.at("last_played").as_text() else "" }
  for entry in doc.at("sheets").as_object() else json.no_members {
    save.sheets[entry.name] = entry.value.decode<SavedSheet>() catch _ { continue }
  }

  for seal in doc.at("solved").as_list() else json.no_items {
    if seal.as_text() is some(id) { save.solved.add(id) }
  }

  save
}

// One stray quote or bracket stops a whole save from being JSON, so this goes by how the page lays
// one out. It gives none if the end is missing.
fn pick_out(text: Str) -> Save? {
  (front, some(last)) = text.cut_last_text(`"last_played":"`) else return none
  (boards, some(seals)) = front.cut_last_text(`"solved":`) else return none
  var save = Save {
    solved: Set.of(seals.split_text(`"`).filter_map(id => (try Walk.from_id(id)).id())),
    last_played: try last.strip_suffix(`"}`),
  }

  // Each board's id is just before its opening, and nothing but its end is written "]}".
  opening = `{"pairs":`
  pieces = boards.split_text(`":` + opening)
  for i in 1..pieces.size {
    (_, some(id)) = pieces[i - 1].cut_last('"') else continue
    (inside, some(_)) = pieces[i].cut_text("]\}") else continue
    save.sheets[id] = json.try_decode<SavedSheet>("{opening}{inside}]\}") else continue
  }

  save
}
