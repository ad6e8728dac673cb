// The stroll that follows a solution. It's played out on a Board, so the pairs keep every rule as
// they go, and an animal runs for just the reason that it would in a puzzle.
import ./board { Board }
import ./grid { Cell, Heading, Pair }
import ./sight

// `runaways` has the square of each witness that has run, and which way it went. `came_from` has
// the pairs as they stood a beat ago, in the same order.
pub type Procession {
  pub readonly board: Board,
  pub readonly came_from: List<Pair>,
  pub readonly runaways: Map<Cell, Heading>,
  pub readonly beat: Int,
}

pub fn Procession.new(take solution: Board) -> Procession {
  claim result.board == solution and result.runaways.size == 0 and result.beat == 0

  Procession { came_from: solution.pairs, board: solution, runaways: Map(), beat: 0 }
}

// On the first beat nobody walks, so that it shows just what the witnesses reported.
pub fn Procession.advance(edit self) {
  claim if old @beat == 0 { @board.pairs == old @board.pairs }
  claim @came_from == old @board.pairs

  // On any beat, a witness runs exactly if it sees a pair coming once they've all taken their step.
  // Nobody comes back.
  claim every walked: Board {
    if walked.forest == old @board.forest and walked.pairs == @board.pairs {
      every cell: Cell {
        @runaways.has(cell) == ((old @runaways).has(cell) or is_frightened(walked, cell))
      }
    }
  }

  // The runaways leave grass behind, and the trees and the other witnesses stay.
  claim every cell: Cell {
    @board.forest.tile(cell)
      == if @runaways.has(cell) { :grass } else { (old @board.forest).tile(cell) }
  }

  @came_from = @board.pairs
  if @beat > 0 { stroll(edit @board) }
  add_runaways(edit @runaways, @board)

  // They leave only once all have looked, since one may be hiding the pair from another.
  for cell, _ in @runaways { @board.vacate(cell) }

  @beat += 1
}

spec fn is_frightened(board: Board, cell: Cell) -> Bool {
  board.forest.tile(cell) is :witness(_) and sight.testimony(board, cell).fled
}

fn add_runaways(edit runaways: Map<Cell, Heading>, board: Board) {
  claim every cell: Cell {
    runaways.has(cell) == ((old runaways).has(cell) or is_frightened(board, cell))
  }

  witnesses = board.forest.witnesses()
  for i, witness in witnesses {
    invariant every cell: Cell {
      has_looked = any done in witnesses[..i] { done.cell == cell }
      runaways.has(cell)
        == ((old runaways).has(cell) or (has_looked and is_frightened(board, cell)))
    }

    if way_to_run(board, witness.cell) is some(away) { runaways[witness.cell] = away }
  }
}

// An animal runs directly away from a pair that it sees coming.
fn way_to_run(board: Board, cell: Cell) -> Heading? {
  require board.forest.has(cell)
  claim (result is not none) == sight.testimony(board, cell).fled
  claim if result is some(away) {
    sight.sighting(board, cell, away.opposite()) == :oncoming_fox
  }

  danger = Heading.all.first_where(toward => sight.sighting(board, cell, toward) == :oncoming_fox)
  (try danger).opposite()
}

// Each pair goes to the end of the list in turn, so they finish in the order that they began.
fn stroll(edit board: Board) {
  claim board.forest == old board.forest

  for pair in copy board.pairs {
    heading = way_on(board, pair)
    board.remove_at(pair.fox)
    board.add(step_forward(pair, heading)) catch _ { panic("a fox walked into something") }
  }
}

fn step_forward(pair: Pair, heading: Heading) -> Pair {
  claim result.tiger() == pair.fox

  Pair(pair.fox.step(heading), heading)
}

// A fox makes for an audience if he can see one, and else keeps straight on while he can. In a dead
// end, he and his tiger change places.
fn way_on(board: Board, pair: Pair) -> Heading {
  back = pair.heading.opposite()
  ways = [pair.heading, pair.heading.right(), back.right()]
  open = ways.filter(way => board.is_open(pair.fox.step(way)))
  open.max_by(way => appeal(board, pair, way)) else back
}

fn appeal(board: Board, pair: Pair, way: Heading) -> (Bool, Bool, Int) {
  distance = sight.reach(board, pair.fox, way)
  has_audience = board.forest.tile(pair.fox.step(way, distance: distance)) is :witness(_)
  (has_audience, way == pair.heading, distance)
}
