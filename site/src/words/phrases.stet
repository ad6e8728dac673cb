// How the page names and describes what's on the board.
import ../art/animals { species_at }
import ../making/draft { Obstacle, most_pairs }
import ../rules/board { Refusal }
import ../rules/forest { Forest, Report }
import ../rules/grid { Cell, Pair }
import ../rules/sheet { Sheet }

pub fn foxes(count: Int) -> Text {
  if count == 0 { "no fox" } else { count.with_noun("fox", "foxes") }
}

pub fn account(report: Report) -> Text {
  "saw {foxes(report.foxes)} and {if report.fled { "ran" } else { "stayed calm" }}"
}

// Such as "B2 west, C3 south and E4 north".
pub fn pair_names(pairs: [Pair]) -> Text {
  names = pairs.map(pair => "{pair.fox.name()} {pair.heading.name}")
  if names.size < 2 { return names.join("") }
  "{names[..names.size - 1].join(", ")} and {names[names.size - 1]}"
}

// What a screen reader says of a square.
pub fn square_label(sheet: Sheet, cell: Cell) -> Text { "{cell.name()}, {contents(sheet, cell)}" }

fn contents(sheet: Sheet, cell: Cell) -> Text {
  if sheet.board.pair_at(cell) is some(pair) {
    return "{if pair.fox == cell { "fox" } else { "tiger" }} heading {pair.heading.name}"
  }

  match (sheet.board.forest.tile(cell), sheet.note_at(cell)) {
    (:tree, _) => "tree"
    (:witness(report), _) => "{species_at(cell).name} that {account(report)}"
    (:grass, some(:fox)) => "marked fox here"
    (:grass, some(:no_fox)) => "marked no fox"
    (:grass, none) => "grass"
  }
}

pub table why_refused(refusal: Refusal) -> Str {
  :no_room_for_fox   => "A fox can only stand on grass."
  :no_room_for_tiger => "The tiger needs a square of grass directly behind the fox."
  :square_taken      => "A pair is in the way. No creature belongs to two pairs."
  :no_pairs_left     => "Every pair is already out. Take one away first."
}

pub fn why_refused_in_draft(refusal: Refusal) -> Text {
  if refusal != :no_pairs_left { return why_refused(refusal) }
  "A forest has at most {most_pairs} pairs. Take one away first."
}

pub fn why_taken(cell: Cell, obstacle: Obstacle) -> Text {
  "{cell.name()} is taken, since a {obstacle.name} stands there."
}

pub fn statement(report: Report) -> Text {
  "“I saw {foxes(report.foxes)}, and {if report.fled { "I ran!" } else { "I stayed calm." }}”"
}

pub fn comparison(report: Report, seen: Report) -> Text {
  if seen == report { return "That's true as the board stands." }
  reaction = if seen.fled { "run" } else { "stay calm" }
  "As the board stands, it would see {foxes(seen.foxes)} and {reaction}."
}

pub fn outcome(forest: Forest) -> Text {
  fled = forest.witnesses().count(witness => witness.report.fled)
  boast = if forest.pair_count == 1 { "the fox takes" } else { "the foxes take" }
  if fled == 0 { return "Nobody ran, but {boast} the credit anyway." }
  "{fled.with_noun("witness", "witnesses")} ran, and {boast} all the credit."
}

pub fn goal(forest: Forest) -> Text {
  wanted = if forest.pair_count == 1 { "a fox and his tiger" } else { "{forest.pair_count} pairs" }
  "Place {wanted} so that every report is true."
}
