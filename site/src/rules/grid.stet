// Squares, the four headings, and a fox with his tiger.

pub table Heading | dx: Int | dy: Int {
  north           | 0       | -1
  east            | 1       | 0
  south           | 0       | 1
  west            | -1      | 0
}

pub fn Heading.opposite(self) -> Heading {
  claim result.dx == -@dx and result.dy == -@dy

  @right().right()
}

pub fn Heading.right(self) -> Heading {
  claim result.dx == -@dy and result.dy == @dx

  match self {
    :north => :east
    :east => :south
    :south => :west
    :west => :north
  }
}

// The top left square is (0, 0).
pub data Cell { x: Int, y: Int }

pub fn Cell.new(x: Int, y: Int) -> Cell { Cell { x, y } }

pub fn Cell.step(self, toward: Heading, distance: Int = 1) -> Cell {
  claim result.x == @x + toward.dx * distance and result.y == @y + toward.dy * distance

  match toward {
    :north => Cell(@x, @y - distance)
    :east => Cell(@x + distance, @y)
    :south => Cell(@x, @y + distance)
    :west => Cell(@x - distance, @y)
  }
}

pub fn column_name(x: Int) -> Text { "{Char(u8(65 + x))}" }

// A square is named as on a map, so the top left one is A1.
pub fn Cell.name(self) -> Text { "{column_name(@x)}{@y + 1}" }

// The tiger's square isn't stored, so a fox can't have no tiger, or two, or one that's out of line.
pub data Pair { fox: Cell, heading: Heading }

pub fn Pair.new(fox: Cell, heading: Heading) -> Pair { Pair { fox, heading } }

pub fn Pair.tiger(self) -> Cell {
  // One step forward would put the tiger where the fox is.
  claim result.x + @heading.dx == @fox.x and result.y + @heading.dy == @fox.y

  @fox.step(@heading, distance: -1)
}

pub fn Pair.covers(self, cell: Cell) -> Bool {
  spec is_behind_fox = cell.x + @heading.dx == @fox.x and cell.y + @heading.dy == @fox.y
  claim result == (cell == @fox or is_behind_fox)

  @fox == cell or @tiger() == cell
}
