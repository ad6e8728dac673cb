// A puzzle as it's set: the trees, the witnesses with their reports, and how many pairs to find.
import ./grid { Cell }

pub type Side = Int where 1 <= it <= 9

// What a witness says: how many foxes it saw, and whether it ran.
pub data Report { foxes: Int, fled: Bool }
pub data Witness { key cell: Cell, report: Report }
pub type Tile = grass | tree | witness(Report)

pub type Forest { pub readonly side: Side, pub readonly pair_count: Size, tiles: List<Tile> }
  claim @tiles.size == @side * @side

pub fn Forest.new(side: Side, pair_count: Size) -> Forest {
  Forest { side, pair_count, tiles: List.filled(side * side, Tile.grass) }
}

pub fn Forest.has(self, cell: Cell) -> Bool { 0 <= cell.x < @side and 0 <= cell.y < @side }

// Beyond the edge there's nothing but trees, so the edge needs no rules of its own.
pub fn Forest.tile(self, cell: Cell) -> Tile {
  if @has(cell) { @tiles[cell.y * @side + cell.x] } else { :tree }
}

pub fn Forest.is_grass(self, cell: Cell) -> Bool { @tile(cell) is :grass }

pub fn Forest.set(edit self, cell: Cell, tile: Tile) {
  require @has(cell)

  @tiles[cell.y * @side + cell.x] = tile
}

// Every square, in reading order.
pub fn Forest.cells(self) -> List<Cell> {
  List.filled_by(@tiles.size, i => Cell(i % @side, i / @side))
}

pub fn Forest.witness_at(self, cell: Cell) -> Witness? {
  :witness(report) = @tile(cell) else return none
  Witness { cell, report }
}

pub fn Forest.witnesses(self) -> List<Witness> { @cells().filter_map(cell => @witness_at(cell)) }

// Reads a square map, in which "." is grass, "#" is a tree, "2" is a calm witness that saw two
// foxes, and "2!" is one that saw two and ran. Maps are only written in the source, so a bad one is
// a bug.
pub fn Forest.from_map(pair_count: Size, map: Str) -> Forest {
  rows = map.lines()
  var forest = Forest(rows.size, pair_count)
  for y, row in rows {
    words = row.words().list()
    if words.size != rows.size { panic("a map has to be square") }
    for x, word in words { forest.set(Cell(x, y), read_tile(word)) }
  }

  forest
}

fn read_tile(word: Str) -> Tile {
  if word == "." { return :grass }
  if word == "#" { return :tree }
  (digits, after_mark) = word.cut('!')
  foxes = digits.to_int() else panic("a map has an unknown tile")
  :witness(Report { foxes, fled: after_mark is not none })
}
