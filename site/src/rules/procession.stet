// The stroll that follows a solution. It's played out on a Board, so the pairs keep every rule as
// they go, and an animal runs for just the reason that it would in a puzzle.
import ./board { Board }
import ./grid { Cell, Heading, Pair }
import ./sight

// `runaways` has the square of each witness that has run, and which way it went.
pub type Procession {
  pub readonly board: Board,
  pub readonly runaways: Map<Cell, Heading>,
  pub readonly beat: Int,
}

pub fn Procession.new(take solution: Board) -> Procession {
  Procession { board: solution, runaways: Map(), beat: 0 }
}

// On the first beat nobody walks, so that it shows just what the witnesses reported.
pub fn Procession.advance(edit self) {
  if @beat > 0 { stroll(edit @board) }
  for witness in @board.forest.witnesses() {
    danger = Heading.all.first_where(
      toward => sight.sighting(@board, witness.cell, toward) == :oncoming_fox
    )
    if danger is some(toward) { @runaways[witness.cell] = toward.opposite() }
  }

  // They leave only once all have looked, since one may be hiding the pair from another.
  for cell, _ in @runaways { @board.vacate(cell) }

  @beat += 1
}

// Each pair goes to the end of the list in turn, so they finish in the order that they began.
fn stroll(edit board: Board) {
  for pair in copy board.pairs {
    heading = way_on(board, pair)
    board.remove_at(pair.fox)
    board.add(step_forward(pair, heading)) catch _ { panic("a fox walked into something") }
  }
}

fn step_forward(pair: Pair, heading: Heading) -> Pair {
  claim result.tiger() == pair.fox

  Pair(pair.fox.step(heading), heading)
}

// A fox makes for an audience if he can see one, and else keeps straight on while he can. In a dead
// end, he and his tiger change places.
fn way_on(board: Board, pair: Pair) -> Heading {
  back = pair.heading.opposite()
  ways = [pair.heading, pair.heading.right(), back.right()]
  open = ways.filter(way => board.is_open(pair.fox.step(way)))
  open.max_by(way => appeal(board, pair, way)) else back
}

fn appeal(board: Board, pair: Pair, way: Heading) -> (Bool, Bool, Int) {
  distance = sight.reach(board, pair.fox, way)
  has_audience = board.forest.tile(pair.fox.step(way, distance: distance)) is :witness(_)
  (has_audience, way == pair.heading, distance)
}
