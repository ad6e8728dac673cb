// What could still be true, given the pairs and notes on a sheet. An outlook is generous: it only
// objects when no way of filling the open squares could satisfy a witness.
import ../rules/board { Board }
import ../rules/forest { Report, Side, Witness }
import ../rules/grid { Cell, Heading, Pair }
import ../rules/sheet { Sheet }
import ../rules/sight

part proofs/outlook
part proofs/objections

// Why something that was supposed can't be so.
pub type Fault =
  | sees_too_many
  | sees_too_few
  | too_few_unless_it_runs
  | foxes_run_out
  | would_run
  | would_stay
  | no_escort

// The cell is that of the witness, or of the fox who'd have no room for his tiger.
pub data Objection { cell: Cell, fault: Fault }

type Square = unknown | no_fox | noted_fox | fox(Heading) | blocked

pub type Outlook { side: Side, squares: List<Square>, foxes_left: Int }
  claim @squares.size == @side * @side

// This board is one of the ways that the outlook could turn out.
pub spec fn Outlook.allows(self, truth: Board) -> Bool {
  opaque

  @side == truth.forest.side
    and (every cell: Cell { is_true_of(@square(cell), cell, truth) })
    and (every pair in truth.pairs { @has_or_awaits(pair) })
    and truth.pairs.count(pair => @is_unknown(pair.fox)) <= @foxes_left
}

spec fn is_true_of(square: Square, cell: Cell, truth: Board) -> Bool {
  match square {
    :unknown | :no_fox => truth.forest.is_grass(cell)
    :noted_fox => truth.has_fox(cell)
    :fox(heading) => truth.pairs.has(Pair(cell, heading))
    :blocked => not truth.is_open(cell)
  }
}

spec fn Outlook.has_or_awaits(self, pair: Pair) -> Bool {
  match (@square(pair.fox), @square(pair.tiger())) {
    (:fox(heading), :blocked) => heading == pair.heading
    (:unknown | :noted_fox, :unknown | :no_fox) => true
    else => false
  }
}

pub fn Outlook.new(sheet: Sheet) -> Outlook {
  claim every truth: Board {
    if sheet.is_partway_to(truth) { result.allows(truth) }
  } by {
    a_true_sheet_allows_the_truth(result, sheet, truth)
  }

  claim every truth: Board {
    if sheet.is_partway_to(truth) {
      every pair in truth.pairs { sheet.board.pairs.has(pair) or result.fits(pair) }
    }
  } by {
    a_true_sheet_allows_the_truth(result, sheet, truth)
  }

  forest = sheet.board.forest
  squares = forest.cells().map(cell => square_on(sheet, cell))
  foxes_found = squares.count(square => square is :fox(_) | :noted_fox)
  Outlook { side: forest.side, squares, foxes_left: forest.pair_count - foxes_found }
}

fn square_on(sheet: Sheet, cell: Cell) -> Square {
  if sheet.board.pair_at(cell) is some(pair) and pair.fox == cell { return :fox(pair.heading) }
  if not sheet.board.is_open(cell) { return :blocked }
  match sheet.note_at(cell) {
    some(:fox) => :noted_fox
    some(:no_fox) => :no_fox
    none => :unknown
  }
}

fn Outlook.has(self, cell: Cell) -> Bool { 0 <= cell.x < @side and 0 <= cell.y < @side }

// This repeats `has`, since calling it here makes a forest about a quarter slower to grow.
fn Outlook.square(self, cell: Cell) -> Square {
  is_inside = 0 <= cell.x < @side and 0 <= cell.y < @side
  if is_inside { @squares[cell.y * @side + cell.x] } else { :blocked }
}

pub fn Outlook.is_unknown(self, cell: Cell) -> Bool { @square(cell) is :unknown }

fn Outlook.set(edit self, cell: Cell, square: Square) {
  claim @side == old @side and @foxes_left == old @foxes_left
  claim if @has(cell) {
    every other: Cell {
      @square(other) == if other == cell { square } else { (old self).square(other) }
    }
  }

  @squares[cell.y * @side + cell.x] = square
}

pub fn Outlook.with_pair(take self, pair: Pair) -> Outlook {
  claim every truth: Board {
    if @allows(truth) and truth.pairs.has(pair) { result.allows(truth) }
  } by {
    a_true_pair_keeps_the_truth(self, result, pair, truth)
  }

  if @is_unknown(pair.fox) { @foxes_left -= 1 }
  @set(pair.fox, :fox(pair.heading))
  @set(pair.tiger(), :blocked)
  self
}

pub fn Outlook.with_no_fox(take self, cell: Cell) -> Outlook {
  claim every truth: Board {
    if @allows(truth) and @is_unknown(cell) and not truth.has_fox(cell) { result.allows(truth) }
  } by {
    a_true_note_keeps_the_truth(self, result, cell, truth)
  }

  @set(cell, :no_fox)
  self
}

// Whether there's room for this pair, leaving the witnesses aside.
pub fn Outlook.fits(self, pair: Pair) -> Bool {
  may_be_fox = match @square(pair.fox) {
    :noted_fox => true
    :unknown => @foxes_left > 0
    else => false
  }

  may_be_fox and @square(pair.tiger()) is :unknown | :no_fox
}

// The pairs that fit with their fox on this square.
pub fn Outlook.pairs_from(self, fox: Cell) -> List<Pair> {
  claim every pair: Pair {
    if pair.fox == fox and @fits(pair) { result.has(pair) }
  }

  claim every pair in result { pair.fox == fox and @fits(pair) }

  // If any pair fits there, the one that's really there does.
  claim every truth: Board {
    if @allows(truth) and not result.is_empty() {
      every pair in truth.pairs { pair.fox != fox or result.has(pair) }
    }
  } by {
    prove @fits(result[0]) and result[0].fox == fox
    prove every pair in truth.pairs {
      if pair.fox == fox { @fits(pair) }
    } by {
      a_missing_pair_fits(self, pair, truth)
    }
  }

  Heading.all.map(heading => Pair(fox, heading)).filter(pair => @fits(pair))
}

// No creature or tree is known to stand nearer than this along the line.
spec fn Outlook.may_reach(self, from: Cell, toward: Heading, distance: Int) -> Bool {
  every nearer in 1..distance {
    @square(from.step(toward, distance: nearer)) is :unknown | :no_fox
  }
}

// The squares along a line that may hold the first fox, and don't have a pair on them yet.
pub fn Outlook.line(self, from: Cell, toward: Heading) -> List<Cell> {
  require @has(from)
  claim every distance in 1..=@side {
    end = from.step(toward, distance: distance)
    if @may_reach(from, toward, distance) and @square(end) is :unknown | :noted_fox {
      result.has(end)
    }
  }

  // So the fox that's really seen is on one of them, unless he has been placed.
  claim every truth: Board {
    if @allows(truth) and truth.forest.has(from) {
      if sight.fox_in_view(truth, from, toward) is some(pair) and @fits(pair) {
        result.has(pair.fox)
      }
    }
  } by {
    true_sight_is_possible(self, from, toward, truth)
  }

  var cells = List<Cell>(), cell = from.step(toward)
  spec var walked = 1
  while @square(cell) is :unknown | :no_fox {
    invariant 1 <= walked <= @side + 1 and cell == from.step(toward, distance: walked)
    invariant @may_reach(from, toward, walked)
    invariant every distance in 1..walked {
      passed = from.step(toward, distance: distance)
      if @is_unknown(passed) { cells.has(passed) }
    }

    prove @has(from.step(toward))
    if @is_unknown(cell) { cells.push(cell) }
    cell = cell.step(toward)
    spec walked += 1
  }

  if @square(cell) is :noted_fox { cells.push(cell) }
  cells
}

// How one line of sight might turn out. It ends at a found fox if it needs no new one to show one.
type Prospect {
  may_miss: Bool = false,
  may_pass: Bool = false,
  may_scare: Bool = false,
  ends_at_found_fox: Bool = false,
}

// The prospect has room for all that could be seen, if this square were the first that isn't empty.
spec fn Outlook.is_foreseen(self, prospect: Prospect, cell: Cell, toward: Heading) -> Bool {
  square = @square(cell)
  (if square is :blocked { prospect.may_miss })
    and (if square is :fox(_) | :noted_fox { prospect.ends_at_found_fox })
    and every heading: Heading {
      is_oncoming = heading == toward.opposite()
      may_be_fox = square == :fox(heading) or (heading != toward and @fits(Pair(cell, heading)))
      may_be_tiger = not is_oncoming and @fits(Pair(cell.step(heading), heading))
      (if may_be_fox {
        if is_oncoming { prospect.may_scare } else { prospect.may_pass }
      }) and (if may_be_tiger { prospect.may_miss })
    }
}

spec fn Outlook.foresees_line(self, prospect: Prospect, from: Cell, toward: Heading) -> Bool {
  opaque

  every distance in 1..=@side {
    if @may_reach(from, toward, distance) {
      @is_foreseen(prospect, from.step(toward, distance: distance), toward)
    }
  }
}

fn Outlook.prospect(self, from: Cell, toward: Heading) -> Prospect {
  require @has(from)
  claim @foresees_line(result, from, toward)

  (back, right) = (toward.opposite(), toward.right())
  left = back.right()
  var prospect = Prospect {}, cell = from.step(toward)
  spec var walked = 1
  loop {
    invariant 1 <= walked <= @side + 1 and cell == from.step(toward, distance: walked)
    invariant @may_reach(from, toward, walked)
    invariant every distance in 1..walked {
      @is_foreseen(prospect, from.step(toward, distance: distance), toward)
    }

    square = @square(cell)
    if square is :blocked { return Prospect { ..prospect, may_miss: true } }
    if square is :fox(heading) {
      if heading == back { prospect.may_scare = true } else { prospect.may_pass = true }
    }

    if @fits(Pair(cell, back)) { prospect.may_scare = true }
    if @fits(Pair(cell, left)) or @fits(Pair(cell, right)) { prospect.may_pass = true }
    if square is :fox(_) | :noted_fox { return Prospect { ..prospect, ends_at_found_fox: true } }

    // A tiger here would hide whatever is further on.
    prospect.may_miss = prospect.may_miss
      or [toward, left, right].any(heading => @fits(Pair(cell.step(heading), heading)))
    cell = cell.step(toward)
    spec walked += 1
  }
}

fn Outlook.fault(self, witness: Witness) -> Fault? {
  claim every truth: Board {
    if @allows(truth) and sight.bears_out(truth, witness) { result is none }
  }

  lines = Heading.all.map(toward => @prospect(witness.cell, toward))
  fault = fault_in(lines, witness.report, @foxes_left)
  prove every truth: Board {
    if @allows(truth) and sight.bears_out(truth, witness) { fault is none }
  } by {
    the_truth_has_no_fault(self, lines, witness, truth)
  }

  fault
}

fn fault_in(lines: [Prospect], report: Report, foxes_left: Int) -> Fault? {
  certain = lines.count(line => not line.may_miss)
  if certain > report.foxes { return :sees_too_many }
  if not report.fled
      and lines.any(line => line.may_scare and not line.may_miss and not line.may_pass) {
    return :would_run
  }

  possible = lines.count(line => line.may_pass or (line.may_scare and report.fled))
  if possible < report.foxes {
    if_it_ran = lines.count(line => line.may_pass or line.may_scare)
    return if if_it_ran < report.foxes { :sees_too_few } else { :too_few_unless_it_runs }
  }

  if lines.count(line => line.ends_at_found_fox) + foxes_left < report.foxes {
    return :foxes_run_out
  }

  // The fox that it ran from has to be one of those that it counted.
  has_spare = certain < report.foxes
  if report.fled and not lines.any(line => line.may_scare and (has_spare or not line.may_miss)) {
    return :would_stay
  }

  none
}

// The first reason that this outlook can't lead to a solution, if one is plain to see.
pub fn Outlook.objection(self, witnesses: [Witness]) -> Objection? {
  claim every truth: Board {
    if @allows(truth) and every witness in witnesses { sight.bears_out(truth, witness) } {
      result is none
    }
  }

  for i, square in @squares {
    if square is not :noted_fox { continue }
    cell = Cell(i % @side, i / @side)
    escorted = @pairs_from(cell)
    prove @square(cell) == :noted_fox
    prove every truth: Board {
      if @allows(truth) { not escorted.is_empty() }
    } by {
      a_noted_fox_fits(self, cell, truth)
    }

    if escorted.is_empty() { return Objection { cell, fault: :no_escort } }
  }

  for witness in witnesses {
    if @fault(witness) is some(fault) { return Objection { cell: witness.cell, fault } }
  }

  none
}
