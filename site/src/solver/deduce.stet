// Solves a puzzle as a person would. Each step follows from what's on the sheet, with nothing
// remembered besides, so any step can be shown to the player as a hint.
import ../rules/board { Board }
import ../rules/forest { Forest, Witness }
import ../rules/grid { Cell, Heading, Pair }
import ../rules/sheet { Sheet }
import ../rules/sight
import ./outlook { Objection, Outlook }

pub data Rejection { pair: Pair, objection: Objection }

pub type Step =
  | only_heading(pair: Pair, rejected: List<Rejection>)
  | only_fright(pair: Pair, witness: Cell, rejected: List<Rejection>)
  | must_be_fox(cell: Cell, objection: Objection)
  | cannot_be_fox(cell: Cell, rejected: List<Rejection>)

pub fn Step.apply(self, edit sheet: Sheet) {
  match self {
    :only_heading(pair, _) | :only_fright(pair, _, _) => {
      sheet.place(pair) catch _ { panic("a pair that fits was refused") }
    }
    :must_be_fox(cell, _) => sheet.set_note(cell, :fox)
    :cannot_be_fox(cell, _) => sheet.set_note(cell, :no_fox)
  }
}

type Inquiry { outlook: Outlook, witnesses: List<Witness> }

fn Inquiry.new(sheet: Sheet) -> Inquiry {
  Inquiry { outlook: Outlook(sheet), witnesses: sheet.board.forest.witnesses() }
}

// Supposes each pair in turn, and parts those that nobody objects to from the rest.
fn Inquiry.sift(self, pairs: [Pair]) -> (List<Pair>, List<Rejection>) {
  var allowed = List<Pair>(), rejected = List<Rejection>()
  for pair in pairs {
    match (copy @outlook).with_pair(pair).objection(@witnesses) {
      some(objection) => rejected.push(Rejection { pair, objection })
      none => allowed.push(pair)
    }
  }

  (allowed, rejected)
}

fn Inquiry.only_heading(self, fox: Cell) -> Step? {
  (allowed, rejected) = @sift(@outlook.pairs_from(fox))
  [pair] = allowed else return none
  :only_heading(pair, rejected)
}

fn Inquiry.only_fright(self, witness: Cell) -> Step? {
  oncoming = Heading.all.flat_map(toward => {
    @outlook.line(witness, toward).map(cell => Pair(cell, toward.opposite()))
  })

  (allowed, rejected) = @sift(oncoming.filter(pair => @outlook.fits(pair)))
  [pair] = allowed else return none
  :only_fright(pair, witness, rejected)
}

fn Inquiry.must_be_fox(self, witness: Witness) -> Step? {
  for cell in Heading.all.flat_map(toward => @outlook.line(witness.cell, toward)) {
    if not @outlook.is_unknown(cell) { continue }
    objection = (copy @outlook).with_no_fox(cell).objection([witness]) else continue
    return :must_be_fox(cell, objection)
  }

  none
}

// A step that finds a fox or a whole pair.
fn discovery(sheet: Sheet) -> Step? {
  inquiry = Inquiry(sheet)
  for cell, _ in sheet.notes {
    if sheet.note_at(cell) == :fox and inquiry.only_heading(cell) is some(step) { return step }
  }

  for witness in inquiry.witnesses {
    is_unexplained = witness.report.fled and not sight.testimony(sheet.board, witness.cell).fled
    if is_unexplained and inquiry.only_fright(witness.cell) is some(step) { return step }
    if witness.report.foxes > 0 and inquiry.must_be_fox(witness) is some(step) { return step }
  }

  none
}

// Every step that rules out a square. A square where no pair fits isn't worth one.
fn exclusions(sheet: Sheet) -> List<Step> {
  inquiry = Inquiry(sheet)
  var steps = List<Step>()
  for cell in sheet.board.forest.cells() {
    if sheet.notes.has(cell) { continue }
    (allowed, rejected) = inquiry.sift(inquiry.outlook.pairs_from(cell))
    if allowed.is_empty() and not rejected.is_empty() { steps.push(:cannot_be_fox(cell, rejected)) }
  }

  steps
}

fn with_steps(take sheet: Sheet, steps: [Step]) -> Sheet {
  for step in steps { step.apply(edit sheet) }

  sheet
}

// The most useful step from a sheet that has no mistakes. If squares have to be ruled out first, it
// picks one that leads to a discovery.
pub fn next_step(sheet: Sheet) -> Step? {
  if discovery(sheet) is some(step) { return step }
  var needed = exclusions(sheet)
  for i in reverse 0..needed.size {
    others = needed[..i] + needed[i + 1..]
    if discovery(with_steps(copy sheet, others)) is not none { needed = others }
  }

  needed.first()
}

// Goes as far as reasoning can, from an empty sheet.
pub fn work_out(forest: Forest) -> Sheet {
  var sheet = Sheet(forest)
  loop {
    steps: List<Step> = if discovery(sheet) is some(step) { [step] } else { exclusions(sheet) }
    if steps.is_empty() { return sheet }
    sheet = with_steps(sheet, steps)
  }
}

// The solution, if it can be reached with no guess. Every step is forced, so there's no other.
pub fn solve(forest: Forest) -> Board? {
  board = work_out(forest).board
  if sight.is_solved(board) { board } else { none }
}
