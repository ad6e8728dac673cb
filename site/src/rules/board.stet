// The pairs that stand in a forest. Only this file can change them, so its claims hold for the
// player's board, the solver's and the procession's alike.
import ./forest { Forest }
import ./grid { Cell, Pair }

pub type Refusal = no_room_for_fox | no_room_for_tiger | square_taken | no_pairs_left

pub spec fn are_apart(a: Pair, b: Pair) -> Bool {
  a.fox != b.fox and a.fox != b.tiger() and a.tiger() != b.fox and a.tiger() != b.tiger()
}

pub spec fn is_on_grass(pair: Pair, forest: Forest) -> Bool {
  forest.is_grass(pair.fox) and forest.is_grass(pair.tiger())
}

pub type Board { pub readonly forest: Forest, pub readonly pairs: List<Pair> }
  // No creature belongs to two pairs, and no square holds two creatures.
  claim every i, a in @pairs {
    every j, b in @pairs { i == j or are_apart(a, b) }
  }
  // Nobody stands on a tree, on a witness or outside the forest.
  claim every pair in @pairs { is_on_grass(pair, @forest) }
  claim @pairs.size <= @forest.pair_count
  // The puzzle stays as it was set, until its witnesses run off in the procession.
  claim every method except [vacate] { @forest == old @forest }

pub fn Board.new(take forest: Forest) -> Board {
  claim result.forest == forest and result.pairs.is_empty()

  Board { forest, pairs: [] }
}

// The same pairs in another forest, without any that aren't on its grass.
pub fn Board.moved_to(self, take forest: Forest) -> Board {
  proved require @pairs.size <= forest.pair_count
  claim result.forest == forest and result.pairs.size <= @pairs.size
  claim every pair: Pair {
    result.pairs.has(pair) == (@pairs.has(pair) and is_on_grass(pair, forest))
  }

  claim if every pair in @pairs { is_on_grass(pair, forest) } { result.pairs == @pairs }

  pairs = @pairs.filter(pair => forest.is_grass(pair.fox) and forest.is_grass(pair.tiger()))
  Board { forest, pairs }
}

pub fn Board.pair_at(self, cell: Cell) -> Pair? {
  claim if result is some(pair) { @pairs.has(pair) }
  claim every pair in @pairs { (result == pair) == pair.covers(cell) }

  @pairs.first_where(pair => pair.covers(cell))
}

pub spec fn Board.has_fox(self, cell: Cell) -> Bool {
  any pair in @pairs { pair.fox == cell }
}

// Whether a square has neither a tree nor a creature, so that sight passes over it.
pub fn Board.is_open(self, cell: Cell) -> Bool {
  spec is_unoccupied = every pair in @pairs { pair.fox != cell and pair.tiger() != cell }
  claim result == (@forest.has(cell) and @forest.tile(cell) == :grass and is_unoccupied)

  @forest.is_grass(cell) and not @pairs.any(pair => pair.covers(cell))
}

// Says why this pair can't be added, if it can't.
pub fn Board.refusal(self, pair: Pair) -> Refusal? {
  spec is_clear = every other in @pairs { are_apart(pair, other) }
  claim (result is none)
    == (is_on_grass(pair, @forest) and is_clear and @pairs.size < @forest.pair_count)

  // The player is told the reason, so it has to be a true one.
  claim match result {
    some(:no_room_for_fox) => not @forest.is_grass(pair.fox)
    some(:no_room_for_tiger) => not @forest.is_grass(pair.tiger())
    some(:square_taken) => not is_clear
    some(:no_pairs_left) => @pairs.size == @forest.pair_count
    none => true
  }

  if not @forest.is_grass(pair.fox) { return :no_room_for_fox }
  if not @forest.is_grass(pair.tiger()) { return :no_room_for_tiger }
  if not @is_open(pair.fox) or not @is_open(pair.tiger()) { return :square_taken }
  if @pairs.size == @forest.pair_count { return :no_pairs_left }
  none
}

pub fn Board.add(edit self, pair: Pair) {
  claim fails == ((old self).refusal(pair) is not none)
  claim @pairs == if fails { old @pairs } else { old @pairs + [pair] }

  if @refusal(pair) is some(refusal) { fail refusal }
  @pairs.push(pair)
}

// Takes away the pair that has its fox or its tiger on this square. The two always go together.
pub fn Board.remove_at(edit self, cell: Cell) {
  claim every pair in @pairs { (old @pairs).has(pair) and not pair.covers(cell) }
  claim every pair in old @pairs { pair.covers(cell) or @pairs.has(pair) }
  claim @pairs.size == old @pairs.size - Int(any pair in old @pairs { pair.covers(cell) })

  index = @pairs.find_where(pair => pair.covers(cell)) else return
  _ = @pairs.remove(index)
}

// Leaves grass where a witness stood.
pub fn Board.vacate(edit self, cell: Cell) {
  claim @pairs == old @pairs
  claim @forest.side == old @forest.side and @forest.pair_count == old @forest.pair_count
  claim every other: Cell {
    @forest.tile(other) == if other == cell { :grass } else { (old @forest).tile(other) }
  }

  @forest.set(cell, :grass)
}
