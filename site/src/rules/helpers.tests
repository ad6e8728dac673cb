import ./board { Board }
import ./forest { Forest }
import ./grid { Cell, Heading, Pair }

// The square with a name such as "B3".
pub fn at(name: Str) -> Cell { Cell(Int(name[0] - 'A'), Int(name[1] - '1')) }

pub fn pair(fox: Str, heading: Heading) -> Pair { Pair(at(fox), heading) }

pub fn board_of(forest: Forest, pairs: [Pair]) -> Board {
  var board = Board(forest)
  for placed in pairs { board.add(placed) }

  board
}
