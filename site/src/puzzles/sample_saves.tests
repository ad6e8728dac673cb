// For other tests to use: a save as the page writes it, and ways to damage one of its boards.
import random { Rng }

pub const boards: List<(Text, Text)> = [
  ("tale-2", `{"pairs":[{"fox":{"x":1,"y":0},"heading":"north"}],"notes":[]}`),
  ("day-2027-01-08", `{"pairs":[],"notes":[[{"x":1,"y":0},"no_fox"],[{"x":2,"y":0},"fox"]]}`),
  (
    "wildwood-3",
    `{"pairs":[{"fox":{"x":0,"y":5},"heading":"south"}],"notes":[[{"x":1,"y":4},"fox"]]}`,
  ),
]

pub const sealed: List<Text> = ["tale-1", "tale-2", "glade-0"]

// The save, with this text in place of one puzzle's board.
pub fn save_with(victim: Str, replacement: Str) -> Text {
  sheets = boards.map(((id, text)) => "\"{id}\":{if id == victim { replacement } else { text }}")
  seals = sealed.map(id => "\"{id}\"")
  `{"sheets":{` + sheets.join(",") + `},"solved":[` + seals.join(",") + `],"last_played":"tale-2"}`
}

pub const junk: List<Text> = [
  "", "x", "7", "-", "1.5", "99999999999999999999", "null", "\"up\"", "é",
  "\"", "\\", ",", ":", "\{", "\}", "[", "]", "[]", "\{\}", "]\}",
]

// Puts junk in place of a few of its characters, or of many, or of all.
pub fn mangle(board: Str, edit rng: Rng) -> Text {
  filler = junk[rng.below(junk.size)]
  if rng.chance(0.15) { return filler }
  from = rng.below(board.size)
  to = min(board.size, from + rng.below(if rng.chance(0.7) { 3 } else { board.size }))
  "{board[..from]}{filler}{board[to..]}"
}
