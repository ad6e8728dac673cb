// Solves a puzzle as a person would. Each step follows from what's on the sheet, with nothing
// remembered besides, so any step can be shown to the player as a hint.
import ../rules/board { Board }
import ../rules/forest { Forest, Witness }
import ../rules/grid { Cell, Heading, Pair }
import ../rules/sheet { Sheet }
import ../rules/sight
import ./outlook { Objection, Outlook }

part proofs/deduce

pub data Rejection { pair: Pair, objection: Objection }

pub type Step =
  | only_heading(pair: Pair, rejected: List<Rejection>)
  | only_fright(pair: Pair, witness: Cell, rejected: List<Rejection>)
  | must_be_fox(cell: Cell, objection: Objection)
  | cannot_be_fox(cell: Cell, rejected: List<Rejection>)

pub spec fn Step.is_true_of(self, truth: Board) -> Bool {
  match self {
    :only_heading(pair, _) | :only_fright(pair, _, _) => truth.pairs.has(pair)
    :must_be_fox(cell, _) => truth.has_fox(cell)
    :cannot_be_fox(cell, _) => not truth.has_fox(cell)
  }
}

spec fn Step.places(self, pair: Pair) -> Bool {
  match self {
    :only_heading(placed, _) | :only_fright(placed, _, _) => placed == pair
    else => false
  }
}

// This solution can be reached from the sheet without taking anything back.
pub spec fn leads_to(sheet: Sheet, truth: Board) -> Bool {
  sheet.is_partway_to(truth) and sight.is_solved(truth)
}

// The step is true of every solution that the sheet leads to, so it isn't a guess.
pub spec fn is_forced(step: Step, sheet: Sheet) -> Bool {
  every truth: Board {
    if leads_to(sheet, truth) { step.is_true_of(truth) }
  }
}

pub fn Step.apply(self, edit sheet: Sheet) {
  claim sheet.board.forest == old sheet.board.forest
  claim every pair in sheet.board.pairs { (old sheet).board.pairs.has(pair) or @places(pair) }
  claim every truth: Board {
    if (old sheet).is_partway_to(truth) and @is_true_of(truth) { sheet.is_partway_to(truth) }
  } by {
    unfold (old sheet).is_partway_to(truth)
    unfold sheet.is_partway_to(truth)
  }

  match self {
    :only_heading(pair, _) | :only_fright(pair, _, _) => {
      sheet.place(pair) catch _ { panic("a pair that fits was refused") }
    }
    :must_be_fox(cell, _) => sheet.set_note(cell, :fox)
    :cannot_be_fox(cell, _) => sheet.set_note(cell, :no_fox)
  }
}

type Inquiry { outlook: Outlook, witnesses: List<Witness> }

spec fn Inquiry.allows(self, truth: Board) -> Bool {
  @outlook.allows(truth) and every witness in @witnesses { sight.bears_out(truth, witness) }
}

fn Inquiry.new(sheet: Sheet) -> Inquiry {
  claim every witness in result.witnesses { sheet.board.forest.has_witness(witness) }
  claim every truth: Board {
    if leads_to(sheet, truth) {
      result.allows(truth)
        and every pair in truth.pairs { sheet.board.pairs.has(pair) or result.outlook.fits(pair) }
    }
  } by {
    unfold sheet.is_partway_to(truth)
  }

  Inquiry { outlook: Outlook(sheet), witnesses: sheet.board.forest.witnesses() }
}

// Supposes each pair in turn, and parts those that nobody objects to from the rest.
fn Inquiry.sift(self, pairs: [Pair]) -> (List<Pair>, List<Rejection>) {
  claim result.0.size + result.1.size == pairs.size
  claim every truth: Board {
    every pair in pairs {
      if @allows(truth) and truth.pairs.has(pair) { result.0.has(pair) }
    }
  }

  var allowed = List<Pair>(), rejected = List<Rejection>()
  for i, pair in pairs {
    invariant allowed.size + rejected.size == i
    invariant every truth: Board {
      every done in pairs[..i] {
        if @allows(truth) and truth.pairs.has(done) { allowed.has(done) }
      }
    }

    match (copy @outlook).with_pair(pair).objection(@witnesses) {
      some(objection) => rejected.push(Rejection { pair, objection })
      none => allowed.push(pair)
    }
  }

  (allowed, rejected)
}

fn Inquiry.only_heading(self, fox: Cell) -> Step? {
  claim every truth: Board {
    if result is some(step) and @allows(truth) and truth.has_fox(fox) { step.is_true_of(truth) }
  }

  (allowed, rejected) = @sift(@outlook.pairs_from(fox))
  [pair] = allowed else return none
  :only_heading(pair, rejected)
}

// The witness sees this pair coming.
spec fn frightens(pair: Pair, witness: Cell, truth: Board) -> Bool {
  truth.forest.has(witness) and sight.fox_in_view(truth, witness, pair.heading.opposite()) == pair
}

fn Inquiry.oncoming(self, witness: Cell, toward: Heading) -> List<Pair> {
  claim every truth: Board {
    every pair in truth.pairs {
      is_wanted = pair.heading == toward.opposite() and @outlook.fits(pair)
      if @allows(truth) and is_wanted and frightens(pair, witness, truth) { result.has(pair) }
    }
  }

  @outlook.line(witness, toward).map(cell => Pair(cell, toward.opposite()))
}

fn Inquiry.only_fright(self, witness: Cell) -> Step? {
  claim every truth: Board {
    is_missing = any pair in truth.pairs { @outlook.fits(pair) and frightens(pair, witness, truth) }
    if result is some(step) and @allows(truth) and is_missing { step.is_true_of(truth) }
  }

  oncoming = Heading.all.flat_map(toward => @oncoming(witness, toward))
  prove every truth: Board {
    every pair in truth.pairs {
      if @allows(truth) and @outlook.fits(pair) and frightens(pair, witness, truth) {
        @oncoming(witness, pair.heading.opposite()).has(pair) and oncoming.has(pair)
      }
    }
  }

  (allowed, rejected) = @sift(oncoming.filter(pair => @outlook.fits(pair)))
  [pair] = allowed else return none
  :only_fright(pair, witness, rejected)
}

fn Inquiry.must_be_fox(self, witness: Witness) -> Step? {
  claim every truth: Board {
    if result is some(step) and @allows(truth) and @witnesses.has(witness) {
      step.is_true_of(truth)
    }
  }

  for cell in Heading.all.flat_map(toward => @outlook.line(witness.cell, toward)) {
    if not @outlook.is_unknown(cell) { continue }
    objection = (copy @outlook).with_no_fox(cell).objection([witness]) else continue
    return :must_be_fox(cell, objection)
  }

  none
}

// A step that finds a fox or a whole pair.
fn discovery(sheet: Sheet) -> Step? {
  claim if result is some(step) { is_forced(step, sheet) }

  inquiry = Inquiry(sheet)
  for cell, _ in sheet.notes {
    if sheet.note_at(cell) == :fox and inquiry.only_heading(cell) is some(step) { return step }
  }

  for witness in inquiry.witnesses {
    is_unexplained = witness.report.fled and not sight.testimony(sheet.board, witness.cell).fled
    prove every truth: Board {
      if is_unexplained and leads_to(sheet, truth) {
        any pair in truth.pairs {
          not sheet.board.pairs.has(pair) and frightens(pair, witness.cell, truth)
        }
      }
    } by {
      an_unexplained_fright_is_a_missing_pair(sheet, witness, truth)
    }

    if is_unexplained and inquiry.only_fright(witness.cell) is some(step) { return step }
    if witness.report.foxes > 0 and inquiry.must_be_fox(witness) is some(step) { return step }
  }

  none
}

// Every step that rules out a square. A square where no pair fits isn't worth one.
fn exclusions(sheet: Sheet) -> List<Step> {
  claim every step in result { is_forced(step, sheet) }

  inquiry = Inquiry(sheet)
  var steps = List<Step>()
  for cell in sheet.board.forest.cells() {
    invariant every step in steps { is_forced(step, sheet) }

    if sheet.notes.has(cell) { continue }
    (allowed, rejected) = inquiry.sift(inquiry.outlook.pairs_from(cell))
    if allowed.is_empty() and not rejected.is_empty() { steps.push(:cannot_be_fox(cell, rejected)) }
  }

  steps
}

fn with_steps(take sheet: Sheet, steps: [Step]) -> Sheet {
  claim result.board.forest == sheet.board.forest
  claim every pair in result.board.pairs {
    sheet.board.pairs.has(pair) or any step in steps { step.places(pair) }
  }

  claim every truth: Board {
    if sheet.is_partway_to(truth) and every step in steps { step.is_true_of(truth) } {
      result.is_partway_to(truth)
    }
  }

  for step in steps { step.apply(edit sheet) }

  sheet
}

// The most useful step from a sheet that has no mistakes. If squares have to be ruled out first, it
// picks one that leads to a discovery.
pub fn next_step(sheet: Sheet) -> Step? {
  claim if result is some(step) { is_forced(step, sheet) }

  if discovery(sheet) is some(step) { return step }
  var needed = exclusions(sheet)
  for i in reverse 0..needed.size {
    invariant every step in needed { is_forced(step, sheet) }

    others = needed[..i] + needed[i + 1..]
    if discovery(with_steps(copy sheet, others)) is not none { needed = others }
  }

  needed.first()
}

// The sheet that the solver ends with, and the steps that led there, in order.
pub data Working { sheet: Sheet, steps: List<Step> }

// Goes as far as reasoning can, from an empty sheet.
pub fn work_out(forest: Forest) -> Working {
  claim result.sheet.board.forest == forest
  claim every pair in result.sheet.board.pairs {
    any step in result.steps { step.places(pair) }
  }

  claim every truth: Board {
    if sight.solves(truth, forest) {
      result.sheet.is_partway_to(truth) and every step in result.steps { step.is_true_of(truth) }
    }
  }

  var sheet = Sheet(forest), taken = List<Step>()
  loop {
    // A link's reports may be impossible, and could then seem to call for a pair too many.
    if sheet.board.pairs.size == forest.pair_count { return Working { sheet, steps: taken } }
    steps: List<Step> = if discovery(sheet) is some(step) { [step] } else { exclusions(sheet) }
    if steps.is_empty() { return Working { sheet, steps: taken } }
    sheet = with_steps(sheet, steps)
    taken.append(steps)
  }
}

// The solution, if it can be reached with no guess. Every step is forced, so there's no other.
pub fn solve(forest: Forest) -> Board? {
  claim if result is some(solution) { sight.is_only_solution(solution, forest) }

  sheet = work_out(forest).sheet
  if not sight.is_solved(sheet.board) { return none }
  prove every truth: Board {
    if sight.solves(truth, forest) {
      every pair: Pair { truth.pairs.has(pair) == sheet.board.pairs.has(pair) }
    }
  } by {
    a_full_sheet_has_every_pair(sheet, truth)
  }

  sheet.board
}

pub fn needs_no_guess(forest: Forest) -> Bool {
  claim if result { sight.has_one_solution(forest) }

  solve(forest) is not none
}
