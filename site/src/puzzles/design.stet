// A made puzzle as its link spells it: the size, the number of pairs, and a letter for each square.
import ../making/draft { Draft, DraftSide, most_pairs }
import ../rules/forest { Forest, Report, Tile }

pub type PairCount = Int where 1 <= it <= most_pairs

// The squares are in reading order. Whether the puzzle has a solution isn't known until it's
// opened.
pub data Design { side: DraftSide, pair_count: PairCount, squares: Text }
  where is_square_map(squares, side)

fn is_square_map(squares: Str, side: DraftSide) -> Bool {
  squares.size == side * side and squares.bytes.all(letter => tile_for(letter) is not none)
}

// Links that people have shared are written in these, so they can never change.
fn tile_for(letter: u8) -> Tile? {
  match letter {
    'g' => :grass
    't' => :tree
    '0'..='4' => :witness(Report { foxes: letter - '0', fled: false })
    'a'..='d' => :witness(Report { foxes: letter - 'a' + 1, fled: true })
    else => none
  }
}

fn letter_for(tile: Tile) -> u8 {
  match tile {
    :grass => 'g'
    :tree => 't'
    :witness(report) => u8(if report.fled { 'a' + report.foxes - 1 } else { '0' + report.foxes })
  }
}

pub fn Design.of(draft: Draft) -> Design {
  require not draft.board.pairs.is_empty()

  // It carries the whole puzzle.
  claim result.forest() == draft.board.forest

  forest = draft.board.forest
  cells = forest.cells()
  var squares = ""
  for i, cell in cells {
    invariant every done in 0..i { tile_for(squares[done]) == forest.tile(cells[done]) }

    squares.push(letter_for(forest.tile(cell)))
  }

  Design { side: forest.side, pair_count: forest.pair_count, squares }
}

pub fn Design.forest(self) -> Forest {
  Forest.filled_by(@side, @pair_count, cell => {
    tile_for(@squares[cell.y * @side + cell.x]) else panic("a design has an unknown letter")
  })
}

pub fn Design.text(self) -> Text { "{@side}-{@pair_count}-{@squares}" }

// The size comes first, so a text that's cut short can't pass for a smaller forest.
pub fn Design.parse(text: Str) -> Design? {
  (side_text, some(rest)) = text.cut('-') else return none
  (count_text, some(squares)) = rest.cut('-') else return none
  side = try DraftSide.of(try side_text.to_int())
  pair_count = try PairCount.of(try count_text.to_int())
  if not is_square_map(squares, side) { return none }
  Design { side, pair_count, squares }
}

// The same puzzle has the same link however it was built, and wherever its pairs stand. Two
// different puzzles never have.
pub proof fn a_link_names_one_puzzle(first: Draft, second: Draft) {
  require not first.board.pairs.is_empty(), not second.board.pairs.is_empty()
  claim (Design.of(first) == Design.of(second)) == (first.board.forest == second.board.forest)
}
