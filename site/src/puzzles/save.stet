// The player's progress as it's kept in the browser, and what can be read of that if it's damaged.
import json { Json }
import ../rules/grid { Cell, Heading, Pair }
import ../rules/sheet { Note }
import ./walk { Walk }

pub data SavedSheet { pairs: List<Pair> = [], notes: Map<Cell, Note> = Map() }

// Walks are named by their ids.
pub data Save {
  sheets: Map<Text, SavedSheet> = Map(),
  solved: Set<Text> = Set(),
  last_played: Text = "",
}

pub SavedSheet is Json
pub Save is Json

const wrapping = ascii_set(`"[]{}`)
const punctuation = ascii_set(`"[]{},:`)

// No id, nor any other word of a save, has punctuation in it.
fn is_bare(word: Str) -> Bool { word.bytes.find_in(punctuation) is none }

// This is strict, so that a misspelled name doesn't pass for a board with nothing on it, nor an id
// with a bracket in it for another forest's.
fn read_intact(text: Str) -> Save? {
  save = json.decode_strict<Save>(text) catch _ { return none }
  has_bare_ids = save.sheets.all((id, _) => is_bare(id)) and save.solved.all(id => is_bare(id))
  if has_bare_ids and is_bare(save.last_played) { save } else { none }
}

pub fn is_intact(text: Str) -> Bool { read_intact(text) is not none }

// Every board and seal that can be read in a save, or none if it can't be read at all.
pub fn Save.read(text: Str) -> Save? {
  claim if read_intact(text) is some(whole) { identical(result, some(whole)) }

  read_intact(text) else read_words(text) else read_parts(text)
}

// A save's words alone say all that it does, so this reads one whose quotes and brackets are wrong.
// It gives none if anything else is.
fn read_words(text: Str) -> Save? {
  bare = text.bytes.filter(byte => not wrapping.has(byte)).utf8_lossy().replace(":", ",")
  words = bare.split(',').list().filter(word => not word.is_empty())
  ["sheets", ..] = words else return none
  var save = Save {}, rest = words[1..]
  while rest is [id, "pairs", ..] and not save.sheets.has(id) {
    var sheet = SavedSheet {}
    rest = rest[2..]
    while rest is ["fox", "x", x, "y", y, "heading", heading, ..] {
      sheet.pairs.push(Pair(Cell(try x.to_int(), try y.to_int()), try Heading.from_name(heading)))
      rest = rest[7..]
    }

    ["notes", ..] = rest else return none
    rest = rest[1..]
    while rest is ["x", x, "y", y, note, ..] {
      sheet.notes[Cell(try x.to_int(), try y.to_int())] = try Note.from_name(note)
      rest = rest[5..]
    }

    save.sheets[id] = sheet
  }

  ["solved", ..] = rest else return none
  end = try rest.find("last_played")
  for id in rest[1..end] { save.solved.add((try Walk.from_id(id)).id()) }

  Save { ..save, last_played: rest[end + 1..].join("") }
}

// After heavier damage, this keeps each board and seal that's sound by itself.
fn read_parts(text: Str) -> Save? {
  options = json.Options { allow_duplicates: true, keep_deeper_raw: true }
  doc = json.parse_with(text, options) catch _ { return pick_out(text) }
  var save = Save { last_played: doc.at("last_played").as_text() else "" }
  for entry in doc.at("sheets").as_object() else json.no_members {
    if not is_bare(entry.name) { continue }
    save.sheets[entry.name] = entry.value.decode<SavedSheet>() catch _ { continue }
  }

  for seal in doc.at("solved").as_list() else json.no_items {
    if seal.as_text() is some(id) and is_bare(id) { save.solved.add(id) }
  }

  save
}

// This goes by how the page lays a save out, for one that isn't JSON any more. It gives none if the
// end is missing.
fn pick_out(text: Str) -> Save? {
  (front, some(last)) = text.cut_last_text(`"last_played":"`) else return none
  (boards, some(seals)) = front.cut_last_text(`"solved":`) else return none
  var save = Save {
    solved: Set.of(seals.split_text(`"`).filter_map(id => (try Walk.from_id(id)).id())),
    last_played: try last.strip_suffix(`"}`),
  }

  // Each board's id is just before its opening, and nothing but its end is written "]}".
  opening = `{"pairs":`
  pieces = boards.split_text(`":` + opening)
  for i in 1..pieces.size {
    (_, some(id)) = pieces[i - 1].cut_last('"') else continue
    (inside, some(_)) = pieces[i].cut_text("]\}") else continue
    save.sheets[id] = json.try_decode<SavedSheet>("{opening}{inside}]\}") else continue
  }

  save
}
