// A made puzzle as its link spells it: the size, the number of pairs, any name, and a letter for
// each square.
import codec
import ../making/draft { Draft, DraftSide, most_pairs }
import ../making/name { Name }
import ../rules/forest { Forest, Report, Tile }

pub type PairCount = Int where 1 <= it <= most_pairs

// The squares are in reading order. Whether the puzzle has a solution isn't known until it's
// opened.
pub data Design { side: DraftSide, pair_count: PairCount, squares: Text, name: Name? }
  where is_square_map(squares, side)

fn is_square_map(squares: Str, side: DraftSide) -> Bool {
  squares.size == side * side and squares.bytes.all(letter => tile_for(letter) is not none)
}

// Links that people have shared are written in these, so they can never change.
fn tile_for(letter: u8) -> Tile? {
  match letter {
    'g' => :grass
    't' => :tree
    '0'..='4' => :witness(Report { foxes: letter - '0', fled: false })
    'a'..='d' => :witness(Report { foxes: letter - 'a' + 1, fled: true })
    else => none
  }
}

fn letter_for(tile: Tile) -> u8 {
  match tile {
    :grass => 'g'
    :tree => 't'
    :witness(report) => u8(if report.fled { 'a' + report.foxes - 1 } else { '0' + report.foxes })
  }
}

pub fn Design.of(draft: Draft, name: Name? = none) -> Design {
  require not draft.board.pairs.is_empty()

  // It carries the whole puzzle, and the name just as it was given.
  claim result.forest() == draft.board.forest and result.name == name

  forest = draft.board.forest
  cells = forest.cells()
  var squares = ""
  for i, cell in cells {
    invariant every done in 0..i { tile_for(squares[done]) == forest.tile(cells[done]) }

    squares.push(letter_for(forest.tile(cell)))
  }

  Design { side: forest.side, pair_count: forest.pair_count, squares, name }
}

pub fn Design.forest(self) -> Forest {
  Forest.filled_by(@side, @pair_count, cell => {
    tile_for(@squares[cell.y * @side + cell.x]) else panic("a design has an unknown letter")
  })
}

pub fn Design.text(self) -> Text { "{@side}-{@pair_count}-{with_name(@name, @squares)}" }

fn with_name(name: Name?, squares: Str) -> Text {
  claim if not squares.starts_with("n") { split_off_name(result) == some((name, squares)) }

  given = name else return squares
  proof codec.hex_digits_match_bytes(given)
  "n{codec.hex(given)}-{squares}"
}

// The size comes first and the squares last, and no square is an "n". So a text that's cut short
// can't pass for a smaller forest, nor for one with a shorter name or none.
pub fn Design.parse(text: Str) -> Design? {
  (side_text, some(rest)) = text.cut('-') else return none
  (count_text, some(tail)) = rest.cut('-') else return none
  side = try DraftSide.of(try side_text.to_int())
  pair_count = try PairCount.of(try count_text.to_int())
  (name, squares) = try split_off_name(tail)
  if not is_square_map(squares, side) { return none }
  Design { side, pair_count, squares, name }
}

// Gives none if there's a name that can't be read.
fn split_off_name(text: Str) -> (Name?, Str)? {
  named = text.strip_prefix("n") else return (none, text)
  (hex, some(squares)) = named.cut('-') else return none
  bytes = try codec.from_hex(hex)
  (some(try Name.of(try bytes.utf8())), squares)
}

pub proof fn a_design_reads_back(design: Design) { claim Design.parse(design.text()) == design }

// The same puzzle under the same name has the same link however it was built, and wherever its
// pairs stand. Two different puzzles never have, and nor do two different names.
pub proof fn a_link_names_one_puzzle(first: Draft, second: Draft, name: Name?, other_name: Name?) {
  require not first.board.pairs.is_empty(), not second.board.pairs.is_empty()
  claim (Design.of(first, name: name) == Design.of(second, name: other_name))
    == (first.board.forest == second.board.forest and name == other_name)
}
