// A forest that's being made. Its maker places the trees, witnesses and pairs, and never a report.
import ../rules/board { Board }
import ../rules/forest { Forest, Report, Tile }
import ../rules/grid { Cell, Pair }
import ../rules/sheet { Sheet }
import ../rules/sight

pub const least_side = 4
pub const most_side = 8
pub const most_pairs = 7

pub type DraftSide = Int where least_side <= it <= most_side

// What stays on one square, unlike a pair.
pub type Fixture = tree | witness

// What's on the square already.
pub type Obstacle = fox | tiger | tree | witness

// The board's forest is the draft's puzzle, and its pairs are the maker's.
pub type Draft { pub readonly board: Board }
  // The puzzle asks for just the pairs that are there, and every witness tells the truth of them.
  claim sight.is_solved(@board)
  claim 4 <= @board.forest.side <= 8 and @board.pairs.size <= 7

pub fn Draft.new(side: DraftSide) -> Draft {
  claim result.side() == side and result.board.pairs.is_empty()
  claim every cell: Cell { result.fixture(cell) is none }

  Draft.heard(Board(Forest(side, 0)))
}

pub fn Draft.side(self) -> DraftSide { @board.forest.side }

pub fn Draft.fixture(self, cell: Cell) -> Fixture? { fixture_in(@board.forest, cell) }

fn fixture_in(forest: Forest, cell: Cell) -> Fixture? {
  if not forest.has(cell) { return none }
  match forest.tile(cell) {
    :grass => none
    :tree => :tree
    :witness(_) => :witness
  }
}

// Counts the pairs, and asks each witness afresh.
pub fn Draft.heard(layout: Board) -> Draft {
  proved require 4 <= layout.forest.side <= 8 and layout.pairs.size <= 7
  claim result.side() == layout.forest.side and result.board.pairs == layout.pairs
  claim every cell: Cell { result.fixture(cell) == fixture_in(layout.forest, cell) }

  forest = Forest.filled_by(layout.forest.side, layout.pairs.size, cell => true_tile(layout, cell))
  board = layout.moved_to(forest)
  prove every cell: Cell {
    if board.forest.has(cell) {
      sight.testimony(board, cell) == sight.testimony(layout, cell)
    }
  } by {
    sight.like_boards_look_alike(board, layout, cell)
  }

  Draft { board }
}

fn true_tile(layout: Board, cell: Cell) -> Tile {
  tile = layout.forest.tile(cell)
  if tile is :witness(_) { :witness(sight.testimony(layout, cell)) } else { tile }
}

// The draft with room for as many pairs as it may have, so that they're placed just as in play.
pub fn Draft.sheet(self) -> Sheet {
  claim result.board.pairs == @board.pairs and result.board.forest.pair_count == 7
  claim result.board.forest.side == @side()
  claim every cell: Cell { result.board.forest.tile(cell) == @board.forest.tile(cell) }

  Sheet.of(@board.moved_to(Forest.filled_by(@side(), most_pairs, cell => @board.forest.tile(cell))))
}

pub fn Draft.place(edit self, pair: Pair) {
  claim succeeds == (old self).sheet().can_place(pair)
  claim if fails { identical(self, old self) } else { @board.pairs.has(pair) }
  claim every other in old @board.pairs { other.fox == pair.fox or @board.pairs.has(other) }
  claim every other in @board.pairs { other == pair or (old @board.pairs).has(other) }
  claim @side() == old @side() and every cell: Cell { @fixture(cell) == (old self).fixture(cell) }

  var sheet = @sheet()
  sheet.place(pair)
  self = Draft.heard(sheet.board)
}

// Puts a tree or a witness on empty grass, or takes away one of the same kind.
pub fn Draft.toggle(edit self, cell: Cell, fixture: Fixture) {
  require @board.forest.has(cell)
  spec was_there = (old self).fixture(cell) == fixture
  claim succeeds == (was_there or (old @board).is_open(cell))
  claim if fails { identical(self, old self) }
  claim @side() == old @side() and @board.pairs == old @board.pairs
  claim every other: Cell {
    if other != cell { @fixture(other) == (old self).fixture(other) }
  }

  claim if succeeds {
    @fixture(cell) == if was_there { none } else { some(fixture) }
  }

  if @board.pair_at(cell) is some(pair) {
    fail if pair.fox == cell { Obstacle.fox } else { Obstacle.tiger }
  }

  self = match (@fixture(cell), fixture) {
    (none, _) => @with_fixture(cell, fixture)
    (some(:tree), :witness) => fail Obstacle.tree
    (some(:witness), :tree) => fail Obstacle.witness
    else => @with_fixture(cell, none)
  }
}

// The draft with this on a square that has no pair, in place of whatever was there.
pub fn Draft.with_fixture(self, cell: Cell, fixture: Fixture?) -> Draft {
  require @board.forest.has(cell), @board.pair_at(cell) is none
  claim result.side() == @side() and result.board.pairs == @board.pairs
  claim every other: Cell {
    result.fixture(other) == if other == cell { fixture } else { @fixture(other) }
  }

  var forest = copy @board.forest
  forest.set(cell, unheard_tile(fixture))
  Draft.heard(@board.moved_to(forest))
}

pub table unheard_tile(fixture: Fixture?) -> Tile {
  none           => :grass
  some(:tree)    => :tree
  some(:witness) => :witness(Report { foxes: 0, fled: false })
}

// Takes away whatever is on a square.
pub fn Draft.erase(edit self, cell: Cell) {
  require @board.forest.has(cell)
  claim @side() == old @side() and @board.is_open(cell)
  claim every pair: Pair {
    @board.pairs.has(pair) == ((old @board.pairs).has(pair) and not pair.covers(cell))
  }

  claim every other: Cell {
    other == cell or @fixture(other) == (old self).fixture(other)
  }

  var layout = @board
  layout.remove_at(cell)
  layout.vacate(cell)
  self = Draft.heard(layout)
}

// Whatever still fits keeps its square, and a pair that loses either square goes whole.
pub fn Draft.resized(self, side: DraftSide) -> Draft {
  claim result.side() == side
  claim every cell: Cell {
    result.fixture(cell) == if result.board.forest.has(cell) { @fixture(cell) } else { none }
  }

  claim every pair: Pair {
    fits = result.board.forest.has(pair.fox) and result.board.forest.has(pair.tiger())
    result.board.pairs.has(pair) == (@board.pairs.has(pair) and fits)
  }

  forest = Forest.filled_by(side, most_pairs, cell => unheard_tile(@fixture(cell)))
  Draft.heard(@board.moved_to(forest))
}
