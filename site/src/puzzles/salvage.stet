// Reads what it can of a damaged save. `Save.read` says which reader gets which damage.
//
// In JSON, a text's place shows that it's an id, so any that's bare is kept, even one that names no
// walk. Without JSON, a seal is only known by naming a walk, so there `walk_id_in` has to read it.
import json
import ../rules/grid { Cell, Heading, Pair }
import ../rules/sheet { Note }
import ./save { Save, SavedSheet, is_bare }
import ./walk { Walk, WalkId }

fn walk_id_in(word: Str) -> WalkId? { (try Walk.from_id(word)).id() }

const wrapping = ascii_set(`"[]{}`)

// A save's words, without its punctuation. Those before `at` have been read.
type Words { all: List<Text>, at: Size = 0 }

fn Words.of(text: Str) -> Words {
  bare = text.bytes.filter(byte => not wrapping.has(byte)).utf8_lossy().replace(":", ",")
  Words { all: bare.split(',').list().filter(word => not word.is_empty()).map(word => Text(word)) }
}

// If the next words are these, this reads them, and gives the one that stood for each "_".
fn Words.read(edit self, shape: [Str]) -> List<Text>? {
  var found = List<Text>()
  for i, wanted in shape {
    word = try @all.get(@at + i)
    if wanted == "_" { found.push(word) } else if word != wanted { return none }
  }

  @at += shape.size
  found
}

// A save's words alone say all that it does, so this reads one whose quotes and brackets are wrong.
// It gives none if anything else is.
pub fn by_words(text: Str) -> Save? {
  var words = Words.of(text), save = Save {}
  _ = try words.read(["sheets"])
  while words.read(["_", "pairs"]) is some([id]) {
    if save.sheets.has(id) { return none }
    save.sheets[id] = try sheet_in(edit words)
  }

  _ = try words.read(["solved"])
  while words.read(["last_played"]) is none {
    [seal] = try words.read(["_"]) else return none
    save.solved.add(try walk_id_in(seal))
  }

  Save { ..save, last_played: words.all[words.at..].join("") }
}

fn sheet_in(edit words: Words) -> SavedSheet? {
  var sheet = SavedSheet {}
  while words.read(["fox", "x", "_", "y", "_", "heading", "_"]) is some([x, y, heading]) {
    sheet.pairs.push(Pair(Cell(try x.to_int(), try y.to_int()), try Heading.from_name(heading)))
  }

  _ = try words.read(["notes"])
  while words.read(["x", "_", "y", "_", "_"]) is some([x, y, note]) {
    sheet.notes[Cell(try x.to_int(), try y.to_int())] = try Note.from_name(note)
  }

  sheet
}

// This lets through a name that's repeated, and junk of any depth, since those may spoil just one
// board.
pub fn as_json(text: Str) -> json.Doc? {
  options = json.Options { allow_duplicates: true, keep_deeper_raw: true }
  json.parse_with(text, options) catch _ { return none }
}

// This keeps each board and seal that's sound by itself.
pub fn by_json(doc: json.Doc) -> Save {
  var save = Save { last_played: doc.at("last_played").as_text() else "" }
  for entry in doc.at("sheets").as_object() else json.no_members {
    if not is_bare(entry.name) { continue }
    save.sheets[entry.name] = entry.value.decode<SavedSheet>() catch _ { continue }
  }

  for seal in doc.at("solved").as_list() else json.no_items {
    if seal.as_text() is some(id) and is_bare(id) { save.solved.add(id) }
  }

  save
}

// This finds each sound board and seal by how the page lays a save out. It gives none if the end is
// missing.
pub fn by_layout(text: Str) -> Save? {
  (front, some(last)) = text.cut_last_text(`"last_played":"`) else return none
  (boards, some(seals)) = front.cut_last_text(`"solved":`) else return none
  var save = Save {
    solved: Set.of(seals.split_text(`"`).filter_map(walk_id_in)),
    last_played: try last.strip_suffix(`"}`),
  }

  // Each board's id is just before its opening, and nothing but its end is written "]}".
  opening = `{"pairs":`
  pieces = boards.split_text(`":` + opening)
  for i in 1..pieces.size {
    (_, some(id)) = pieces[i - 1].cut_last('"') else continue
    (inside, some(_)) = pieces[i].cut_text("]\}") else continue
    save.sheets[id] = json.try_decode<SavedSheet>("{opening}{inside}]\}") else continue
  }

  save
}
