// A puzzle as it's set: the trees, the witnesses with their reports, and how many pairs to find.
import ./grid { Cell }

pub type Side = Int where 1 <= it <= 9

// What a witness says: how many foxes it saw, and whether it ran.
pub data Report { foxes: Int, fled: Bool }
pub data Witness { key cell: Cell, report: Report }
pub type Tile = grass | tree | witness(Report)

pub type Forest { pub readonly side: Side, pub readonly pair_count: Size, tiles: List<Tile> }
  claim @tiles.size == @side * @side

pub fn Forest.new(side: Side, pair_count: Size) -> Forest {
  claim result.side == side and result.pair_count == pair_count
  claim every cell: Cell { result.is_grass(cell) == result.has(cell) }

  Forest { side, pair_count, tiles: List.filled(side * side, Tile.grass) }
}

pub fn Forest.filled_by(side: Side, pair_count: Size, tile_at: pure fn(Cell) -> Tile) -> Forest {
  claim result.side == side and result.pair_count == pair_count
  claim every cell: Cell {
    if result.has(cell) { result.tile(cell) == tile_at(cell) }
  }

  Forest { side, pair_count, tiles: Forest(side, pair_count).cells().map(cell => tile_at(cell)) }
}

pub fn Forest.has(self, cell: Cell) -> Bool {
  claim result == (min(cell.x, cell.y) >= 0 and max(cell.x, cell.y) < @side)

  0 <= cell.x < @side and 0 <= cell.y < @side
}

// Beyond the edge there's nothing but trees, so the edge needs no rules of its own. What's within
// it is fixed by the claims of `new` and `set`.
pub fn Forest.tile(self, cell: Cell) -> Tile {
  claim @has(cell) or result == :tree

  if @has(cell) { @tiles[cell.y * @side + cell.x] } else { :tree }
}

pub fn Forest.is_grass(self, cell: Cell) -> Bool {
  claim result == (@has(cell) and @tile(cell) is not :tree | :witness(_))

  @tile(cell) is :grass
}

pub fn Forest.set(edit self, cell: Cell, tile: Tile) {
  require @has(cell)
  claim @side == old @side and @pair_count == old @pair_count
  claim every other: Cell {
    @tile(other) == if other == cell { tile } else { (old self).tile(other) }
  }

  @tiles[cell.y * @side + cell.x] = tile
}

// Every square, in reading order.
pub fn Forest.cells(self) -> List<Cell> {
  claim result.size == @side * @side
  claim every i, cell in result { @has(cell) and i == cell.y * @side + cell.x }
  claim every cell: Cell {
    if @has(cell) { result[cell.y * @side + cell.x] == cell }
  }

  List.filled_by(@tiles.size, i => Cell(i % @side, i / @side))
}

pub fn Forest.witness_at(self, cell: Cell) -> Witness? {
  :witness(report) = @tile(cell) else return none
  Witness { cell, report }
}

// This witness stands on that square, and gives that report.
pub spec fn Forest.has_witness(self, witness: Witness) -> Bool {
  @tile(witness.cell) == :witness(witness.report)
}

pub fn Forest.witnesses(self) -> List<Witness> {
  claim every witness: Witness { result.has(witness) == @has_witness(witness) }

  @cells().filter_map(cell => @witness_at(cell))
}

// Reads a square map, in which "." is grass, "#" is a tree, "2" is a calm witness that saw two
// foxes, and "2!" is one that saw two and ran. Maps are only written in the source, so a bad one is
// a bug.
pub fn Forest.from_map(pair_count: Size, map: Str) -> Forest {
  rows = map.lines()
  var forest = Forest(rows.size, pair_count)
  for y, row in rows {
    words = row.words().list()
    if words.size != rows.size { panic("a map has to be square") }
    for x, word in words { forest.set(Cell(x, y), read_tile(word)) }
  }

  forest
}

fn read_tile(word: Str) -> Tile {
  if word == "." { return :grass }
  if word == "#" { return :tree }
  (digits, after_mark) = word.cut('!')
  foxes = digits.to_int() else panic("a map has an unknown tile")
  :witness(Report { foxes, fled: after_mark is not none })
}
