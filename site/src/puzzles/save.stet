// The player's progress as it's kept in the browser, and what can be read of that if it's damaged.
import json { Json }
import ../rules/grid { Cell, Pair }
import ../rules/sheet { Note }
import ./salvage
import ./walk { WalkId }

pub data SavedSheet { pairs: List<Pair> = [], notes: Map<Cell, Note> = Map() }

// An older save may have one puzzle under several names, which `Progress.of` merges.
pub data Save {
  // A board is written with the name under which its last move was made.
  sheets: Map<WalkId, SavedSheet> = Map(),

  // A seal is written without a name, though an older save's may have one.
  solved: Set<WalkId> = Set(),
  last_played: WalkId = "",
}

pub SavedSheet is Json
pub Save is Json

const punctuation = ascii_set(`"[]{},:`)

// No id, nor any other word of a save, has punctuation in it.
pub fn is_bare(word: Str) -> Bool { word.bytes.find_in(punctuation) is none }

// This is strict, so that a misspelled name doesn't pass for a board with nothing on it, nor an id
// with a bracket in it for another forest's.
fn read_intact(text: Str) -> Save? {
  save = json.decode_strict<Save>(text) catch _ { return none }
  has_bare_ids = save.sheets.all((id, _) => is_bare(id)) and save.solved.all(id => is_bare(id))
  if has_bare_ids and is_bare(save.last_played) { save } else { none }
}

pub fn is_intact(text: Str) -> Bool { read_intact(text) is not none }

// Every board and seal that can be read in a save, or none if it can't be read at all.
pub fn Save.read(text: Str) -> Save? {
  claim if read_intact(text) is some(whole) { identical(result, some(whole)) }

  // Nothing is wrong with it.
  if read_intact(text) is some(save) { return save }

  // Only quotes and brackets are wrong, which costs nothing. This comes before JSON, since a stray
  // one can leave JSON with other names in it, as in "she]ets".
  if salvage.by_words(text) is some(save) { return save }

  // Something else is wrong, but it's still JSON.
  if salvage.as_json(text) is some(doc) { return salvage.by_json(doc) }

  // It isn't JSON any more.
  salvage.by_layout(text)
}
