// What the witnesses see, and whether a board solves its puzzle.
import ./board { Board }
import ./forest { Forest, Report, Witness }
import ./grid { Cell, Heading, Pair }

// How many squares away the first tree or creature is. Sight stops there.
pub fn reach(board: Board, from: Cell, toward: Heading) -> Int {
  require board.forest.has(from)
  claim 1 <= result <= board.forest.side
  claim not board.is_open(from.step(toward, distance: result))
  claim every nearer in 1..result { board.is_open(from.step(toward, distance: nearer)) }

  var distance = 1
  while board.is_open(from.step(toward, distance: distance)) { distance += 1 }

  distance
}

// The rule for seeing, said without a search: the target is straight along this line, and every
// square before it is open.
spec fn is_in_view(board: Board, from: Cell, toward: Heading, target: Cell) -> Bool {
  require board.forest.has(from)

  any distance in 1..=board.forest.side {
    from.step(toward, distance: distance) == target
      and every nearer in 1..distance { board.is_open(from.step(toward, distance: nearer)) }
  }
}

// Of all the trees and creatures along a line, only the first is in view.
proof fn only_first_is_in_view(
  board: Board,
  from: Cell,
  toward: Heading,
  first: Int,
  target: Cell,
) {
  require board.forest.has(from), 1 <= first <= board.forest.side, not board.is_open(target)
  require not board.is_open(from.step(toward, distance: first))
  require every nearer in 1..first { board.is_open(from.step(toward, distance: nearer)) }
  claim is_in_view(board, from, toward, target) == (target == from.step(toward, distance: first))
}

// The pair whose fox is the first thing to be seen along this line.
pub fn fox_in_view(board: Board, from: Cell, toward: Heading) -> Pair? {
  require board.forest.has(from)
  claim if result is some(pair) { board.pairs.has(pair) }
  claim every pair in board.pairs {
    (result == pair) == (pair.fox == from.step(toward, distance: reach(board, from, toward)))
  }

  claim every pair in board.pairs {
    (result == pair) == is_in_view(board, from, toward, pair.fox)
  }

  distance = reach(board, from, toward)
  end = from.step(toward, distance: distance)
  prove every pair in board.pairs {
    is_in_view(board, from, toward, pair.fox) == (pair.fox == end)
  } by {
    only_first_is_in_view(board, from, toward, distance, pair.fox)
  }

  board.pairs.first_where(pair => pair.fox == end)
}

pub type Sighting = no_fox | passing_fox | oncoming_fox

pub fn sighting(board: Board, from: Cell, toward: Heading) -> Sighting {
  require board.forest.has(from)
  claim (result != :no_fox) == has_fox_in_view(board, from, toward)
  claim (result == :oncoming_fox) == is_visibly_approached(board, from, toward)

  pair = fox_in_view(board, from, toward) else return :no_fox
  if pair.heading == toward.opposite() { :oncoming_fox } else { :passing_fox }
}

spec fn has_fox_in_view(board: Board, from: Cell, toward: Heading) -> Bool {
  opaque

  require board.forest.has(from)

  any pair in board.pairs { is_in_view(board, from, toward, pair.fox) }
}

spec fn is_visibly_approached(board: Board, from: Cell, toward: Heading) -> Bool {
  opaque

  require board.forest.has(from)

  any pair in board.pairs {
    is_in_view(board, from, toward, pair.fox) and pair.heading == toward.opposite()
  }
}

// What an animal on this square would report, with the pairs as they stand.
pub fn testimony(board: Board, cell: Cell) -> Report {
  require board.forest.has(cell)
  claim result.foxes == Heading.all.count(toward => has_fox_in_view(board, cell, toward))
  claim result.fled == any toward: Heading { is_visibly_approached(board, cell, toward) }

  // Nobody runs without having seen a fox, so a hidden pair never makes a liar of a calm witness.
  claim if result.fled { result.foxes >= 1 }

  var report = Report { foxes: 0, fled: false }
  for i, toward in Heading.all {
    // The report is right about the directions that it has looked in so far.
    invariant report.foxes == Heading.all[..i].count(done => has_fox_in_view(board, cell, done))
    invariant report.fled
      == any done in Heading.all[..i] { is_visibly_approached(board, cell, done) }
    invariant report.foxes >= 1 or not report.fled

    seen = sighting(board, cell, toward)
    if seen != :no_fox { report.foxes += 1 }
    if seen == :oncoming_fox { report.fled = true }
  }

  report
}

// A report depends on the pairs and on what blocks the view, and not on what others have said.
pub proof fn like_boards_look_alike(board: Board, other: Board, from: Cell) {
  require board.forest.has(from), other.forest.side == board.forest.side
  require every pair: Pair { board.pairs.has(pair) == other.pairs.has(pair) }
  require every cell: Cell { board.is_open(cell) == other.is_open(cell) }
  claim testimony(board, from) == testimony(other, from)

  prove every toward: Heading {
    sighting(board, from, toward) == sighting(other, from, toward)
  } by {
    prove reach(board, from, toward) == reach(other, from, toward)
    prove fox_in_view(board, from, toward) == fox_in_view(other, from, toward)
  }
}

// The witness is in this board's forest, and its report is true.
pub spec fn bears_out(board: Board, witness: Witness) -> Bool {
  board.forest.has_witness(witness) and testimony(board, witness.cell) == witness.report
}

pub fn is_solved(board: Board) -> Bool {
  spec are_reports_true = every cell: Cell {
    if board.forest.tile(cell) is :witness(report) { testimony(board, cell) == report }
  }

  claim result == (board.pairs.size == board.forest.pair_count and are_reports_true)

  board.pairs.size == board.forest.pair_count
    and board.forest.witnesses().all(witness => testimony(board, witness.cell) == witness.report)
}

// The order of the pairs makes no difference.
pub proof fn like_boards_are_solved_alike(board: Board, other: Board) {
  require board.forest == other.forest, board.pairs.size == other.pairs.size
  require every pair: Pair { board.pairs.has(pair) == other.pairs.has(pair) }
  claim is_solved(board) == is_solved(other)

  prove every cell: Cell {
    if board.forest.has(cell) { testimony(board, cell) == testimony(other, cell) }
  } by {
    like_boards_look_alike(board, other, cell)
  }
}

pub spec fn solves(board: Board, forest: Forest) -> Bool {
  board.forest == forest and is_solved(board)
}

// Any other solution has the same pairs, though perhaps in another order.
pub spec fn is_only_solution(board: Board, forest: Forest) -> Bool {
  solves(board, forest) and every other: Board {
    if solves(other, forest) {
      every pair: Pair { other.pairs.has(pair) == board.pairs.has(pair) }
    }
  }
}

pub spec fn has_one_solution(forest: Forest) -> Bool {
  any board: Board { is_only_solution(board, forest) }
}

// How a witness's report compares with the board so far. Until every pair is out, one that has seen
// too little waits, and one that has seen too much only doubts, if a later pair could hide it.
pub type Verdict = agrees | waits | doubts | objects

pub fn verdict(board: Board, witness: Witness) -> Verdict {
  spec now = testimony(board, witness.cell)
  spec is_short = now.foxes <= witness.report.foxes and (witness.report.fled or not now.fled)
  spec is_unfinished = board.pairs.size < board.forest.pair_count
  spec foxes_beside = Heading.all.count(toward => board.has_fox(witness.cell.step(toward)))
  spec is_faced = any pair in board.pairs { pair.fox.step(pair.heading) == witness.cell }
  spec may_be_hidden =
    foxes_beside <= witness.report.foxes and (witness.report.fled or not is_faced)
  claim (result == :agrees) == (now == witness.report)
  claim (result == :waits) == (now != witness.report and is_short and is_unfinished)
  claim (result == :doubts) == (not is_short and may_be_hidden and is_unfinished)

  seen = testimony(board, witness.cell)
  if seen == witness.report { return :agrees }
  if board.pairs.size == board.forest.pair_count { return :objects }
  if not exceeds(seen, witness.report) { return :waits }
  if exceeds(point_blank(board, witness.cell), witness.report) { :objects } else { :doubts }
}

fn exceeds(seen: Report, said: Report) -> Bool {
  seen.foxes > said.foxes or (seen.fled and not said.fled)
}

// What's seen of the foxes on the next squares, where no other pair can come between.
fn point_blank(board: Board, cell: Cell) -> Report {
  Report {
    foxes: Heading.all.count(toward => board.pairs.any(pair => pair.fox == cell.step(toward))),
    fled: board.pairs.any(pair => pair.fox.step(pair.heading) == cell),
  }
}

// A player who has placed every pair has either won, or is shown a witness that objects.
pub proof fn a_full_board_is_solved_or_objected_to(board: Board) {
  require board.pairs.size == board.forest.pair_count
  claim is_solved(board)
    == every witness in board.forest.witnesses() { verdict(board, witness) != :objects }
}

// A player who has made no mistake is never told of one, in whatever order they place the pairs.
pub proof fn nobody_objects_to_right_pairs(board: Board, truth: Board, witness: Witness) {
  require solves(truth, board.forest), board.forest.has_witness(witness)
  require every pair in board.pairs { truth.pairs.has(pair) }
  claim verdict(board, witness) != :objects

  prove testimony(truth, witness.cell) == witness.report

  if board.pairs.size == truth.pairs.size {
    // A full board of right pairs is the solution, in some order, so it looks the same.
    pigeonhole(board.pairs, pair => pair, truth.pairs)
    prove every pair: Pair { board.pairs.has(pair) == truth.pairs.has(pair) }
    prove every cell: Cell { board.is_open(cell) == truth.is_open(cell) }
    prove every toward: Heading {
      sighting(board, witness.cell, toward) == sighting(truth, witness.cell, toward)
    } by {
      prove reach(board, witness.cell, toward) == reach(truth, witness.cell, toward)
      prove fox_in_view(board, witness.cell, toward) == fox_in_view(truth, witness.cell, toward)
      unfold has_fox_in_view(board, witness.cell, toward)
      unfold has_fox_in_view(truth, witness.cell, toward)
      unfold is_visibly_approached(board, witness.cell, toward)
      unfold is_visibly_approached(truth, witness.cell, toward)
    }
  } else {
    // A fox beside the witness is in view in the solution too.
    prove every toward: Heading {
      every pair in board.pairs {
        if pair.fox == witness.cell.step(toward) {
          has_fox_in_view(truth, witness.cell, toward)
            and (pair.heading != toward.opposite()
              or is_visibly_approached(truth, witness.cell, toward))
        }
      }
    } by {
      unfold has_fox_in_view(truth, witness.cell, toward)
      unfold is_visibly_approached(truth, witness.cell, toward)
      prove is_in_view(truth, witness.cell, toward, witness.cell.step(toward))
    }
  }
}
