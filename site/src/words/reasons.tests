// Reads a hint's sentences as a player would, and checks each against every way of finishing the
// sheet. It shares no reasoning with the solver.
import random
import ../art/animals { species_at }
import ../puzzles/published { published }
import ../puzzles/tale { chapters }
import ../rules/board { Board }
import ../rules/grid { Cell, Heading, Pair }
import ../rules/helpers { at }
import ../rules/sheet { Sheet }
import ../rules/sight
import ../solver/deduce { Step }
import ../solver/fallback
import ../solver/scenes { large_scene, partway_to, truthful_scene }
import ./advice { Advice, advice_for }

// Every way to place the rest of the pairs that keeps to the notes, whatever the witnesses say.
fn endings_of(sheet: Sheet) -> List<Board> {
  var board = sheet.board, found = List<Board>()
  fill(edit board, sheet, sheet.board.forest.cells(), edit found)
  found
}

fn fill(edit board: Board, sheet: Sheet, cells: [Cell], edit found: List<Board>) {
  if board.pairs.size == board.forest.pair_count {
    if cells.all(cell => sheet.note_at(cell) != :fox) { found.push(board) }
    return
  }

  for i, cell in cells {
    if sheet.note_at(cell) == :no_fox { continue }
    for heading in Heading.all {
      if sheet.note_at(Pair(cell, heading).tiger()) == :fox { continue }
      board.add(Pair(cell, heading)) catch _ { continue }
      fill(edit board, sheet, cells[i + 1..], edit found)
      board.remove_at(cell)
    }

    if sheet.note_at(cell) == :fox { return }
  }
}

// One way to finish the sheet with these pairs on it, unless the draw runs into trouble.
fn random_ending(sheet: Sheet, supposed: [Pair], edit rng: random.Rng) -> Board? {
  var board = sheet.board
  for pair in supposed {
    board.add(pair) catch _ { return none }
  }

  var cells = board.forest.cells().filter(cell => sheet.note_at(cell) != :no_fox)
  rng.shuffle(edit cells)
  cells.sort_by(cell => sheet.note_at(cell) != :fox)
  for cell in cells {
    ways = Heading.all
      .map(way => Pair(cell, way))
      .filter(it => board.refusal(it) is none and has_room_for_tiger(sheet, it))
    if rng.choice(ways) is some(pair) { board.add(pair) }
  }

  keeps_notes =
    cells.all(cell => sheet.note_at(cell) != :fox or board.pairs.any(it => it.fox == cell))
  if keeps_notes and board.pairs.size == board.forest.pair_count { board } else { none }
}

fn square_in(words: Str) -> Cell {
  at(
    words.words().list().first_where(word => word.size >= 2 and word[1].is_digit())
      else panic("it names no square")
  )
}

fn heading_in(words: Str) -> Heading? { Heading.all.first_where(way => words.contains(way.name)) }

fn has_room_for_tiger(sheet: Sheet, pair: Pair) -> Bool {
  sheet.board.is_open(pair.tiger()) and sheet.note_at(pair.tiger()) != :fox
}

// The pair that a reason asks the player to imagine, if it does.
fn supposed_in(reason: Str, subject: Cell) -> Pair? {
  if reason.starts_with("If he headed") { return Pair(subject, try heading_in(reason)) }
  if not reason.starts_with("If the fox came from") { return none }
  fox = square_in(reason)
  offset = ((subject.x - fox.x).clamp(-1, 1), (subject.y - fox.y).clamp(-1, 1))
  Pair(fox, try Heading.all.first_where(way => (way.dx, way.dy) == offset))
}

// Whether this befalls the witness that it names, and goes against its report.
fn comes_true(consequence: Str, ending: Board) -> Bool {
  witness = ending.forest.witness_at(square_in(consequence)) else return false
  (said, seen) = (witness.report, sight.testimony(ending, witness.cell))
  if consequence.ends_with("would see a fox too many.") { return seen.foxes > said.foxes }
  if consequence.ends_with("would see too few foxes.") { return seen.foxes < said.foxes }
  if consequence.starts_with("too few foxes would be left") { return seen.foxes < said.foxes }
  if consequence.ends_with("couldn't see enough foxes and stay calm.") {
    return not said.fled and (seen.foxes < said.foxes or seen.fled)
  }

  if consequence.ends_with("would have run.") { return seen.fled and not said.fled }
  consequence.ends_with("would have stayed calm, or else seen too many foxes.")
    and said.fled
    and (not seen.fled or seen.foxes > said.foxes)
}

fn is_true(reason: Str, advice: Advice, sheet: Sheet, endings: [Board]) -> Bool {
  subject = advice.subject else return false
  mentioned = advice.reasons.filter_map(other => supposed_in(other, subject))
  if reason == "Any other way, his tiger has no room." {
    others = Heading.all
      .map(way => Pair(subject, way))
      .filter(it => advice.pair != it and not mentioned.has(it))
    return not others.is_empty() and not others.any(other => has_room_for_tiger(sheet, other))
  }

  witness = "the {species_at(subject).name} at {subject.name()}"
  if reason == "There's no other place left for a pair that {witness} would see coming." {
    return endings.all(ending => Heading.all.all(toward => {
      seen = sight.fox_in_view(ending, subject, toward) else return true
      seen.heading != toward.opposite() or advice.pair == seen or mentioned.has(seen)
    }))
  }

  (condition, some(consequence)) = reason.cut_text(", ") else return false
  if condition == "Without one" {
    fox = square_in(advice.answer)
    return endings.all(
      ending => ending.pairs.any(pair => pair.fox == fox) or comes_true(consequence, ending)
    )
  }

  supposed = supposed_in(reason, subject) else return false
  if consequence.ends_with("would have no room for a tiger.") {
    fox = square_in(consequence)
    return sheet.note_at(fox) == :fox and Heading.all.all(way => {
      supposed.covers(Pair(fox, way).tiger()) or not has_room_for_tiger(sheet, Pair(fox, way))
    })
  }

  endings.all(ending => not ending.pairs.has(supposed) or comes_true(consequence, ending))
}

// The reasons leave no other case open.
fn is_complete(advice: Advice) -> Bool {
  last = advice.reasons.last() else return false
  if advice.question.starts_with("Where could") { return last.starts_with("Without one") }
  if advice.question.starts_with("What could") { return last.starts_with("There's no other place") }
  told = advice.answer + advice.reasons.join(" ")
  last.starts_with("Any other way") or Heading.all.all(way => told.contains(way.name))
}

// The rings go around whoever the reasons name, or around the fox that's been found.
fn squares_to_ring(advice: Advice) -> List<Cell> {
  if advice.question.starts_with("Where could") { return [square_in(advice.answer)] }
  advice.reasons
    .filter(reason => reason.starts_with("If"))
    .filter_map(reason => square_in(try reason.cut_text(", ").1))
}

// The answer describes the move that "Do it for me" has made.
fn describes(answer: Str, after: Sheet) -> Bool {
  cell = square_in(answer)
  if heading_in(answer) is some(heading) { return after.board.pairs.has(Pair(cell, heading)) }
  after.note_at(cell) == if answer.starts_with("There's a fox") { :fox } else { :no_fox }
}

// Checks the step's reasons if there are few enough endings to list, and returns those it checked.
fn check_and_take(step: Step, edit sheet: Sheet) -> List<Text> {
  advice = advice_for(:step(step))
  expect advice.subject == square_in(advice.question)
  expect is_complete(advice)
  expect advice.evidence == squares_to_ring(advice)
  var checked = List<Text>()
  missing = sheet.board.forest.pair_count - sheet.board.pairs.size
  if missing <= if sheet.board.forest.side <= 4 { 5 } else { 2 } {
    endings = endings_of(sheet)
    expect not endings.is_empty()
    expect advice.reasons.filter(reason => not is_true(reason, advice, sheet, endings)) == []
    checked = advice.reasons
  }

  before = copy sheet
  step.apply(edit sheet)
  expect sheet != before and describes(advice.answer, sheet)
  checked
}

fn check_hints(take sheet: Sheet) -> List<Text> {
  var checked = List<Text>()
  while deduce.next_step(sheet) is some(step) { checked.append(check_and_take(step, edit sheet)) }

  checked
}

const kinds: List<Text> = [
  "If he headed",
  "If the fox came from",
  "Without one",
  "Any other way",
  "no other place",
  "a fox too many",
  "see too few foxes.",
  "and stay calm",
  "would be left",
  "would have run",
  "would have stayed calm",
  "no room for a tiger",
]

test "every reason that a hint gives is true" {
  set_time_limit(5m)
  var checked = List<Text>()
  for seed in 0..2000 {
    truth = if seed % 10 == 0 { large_scene(seed) } else { truthful_scene(seed) }
    checked.append(check_hints(partway_to(truth, seed + 1000)))
  }

  expect kinds.filter(kind => checked.count(reason => reason.contains(kind)) < 3) == []
}

// A hint seldom has to fall back on these steps, so here they're taken whether it has to or not.
test "the reasons for a step that was missed are true of the player's own sheet" {
  set_time_limit(5m)
  var checked = List<Text>()
  for seed in 0..3000 {
    truth = if seed % 10 == 0 { large_scene(seed) } else { truthful_scene(seed) }
    var sheet = partway_to(truth, seed + 1000)
    while fallback.missed_step(sheet) is some(step) {
      checked.append(check_and_take(step, edit sheet))
    }
  }

  // From an empty sheet, the solver hasn't been seen to need that one.
  common = kinds.filter(kind => kind != "no room for a tiger")
  expect common.filter(kind => checked.count(reason => reason.contains(kind)) < 3) == []
}

test "the reasons for the last pairs of each chapter are true" {
  set_time_limit(2m)
  expect not check_hints(Sheet(chapters[each(0..chapters.size)].forest)).is_empty()
}

test "where there are too many endings to list, no reason is false of a random one" {
  set_time_limit(5m)
  forests = chapters.map(chapter => chapter.forest) + published.map(((_, forest)) => forest)
  var rng = random.new(1), tried = 0
  for forest in forests {
    var sheet = Sheet(forest)
    while deduce.next_step(sheet) is some(step) and forest.pair_count - sheet.board.pairs.size > 2 {
      advice = advice_for(:step(step))
      for reason in advice.reasons {
        supposed = [reason].filter_map(it => supposed_in(it, try advice.subject))
        var endings = List<Board>()
        for _ in 0..200 {
          if random_ending(sheet, supposed, edit rng) is some(ending) { endings.push(ending) }
        }

        expect is_true(reason, advice, sheet, endings)
        tried += endings.size
      }

      step.apply(edit sheet)
    }
  }

  expect tried > 20_000
}
