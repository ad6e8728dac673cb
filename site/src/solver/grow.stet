// Grows a new puzzle from a seed. It scatters pairs, witnesses and trees, and then moves one at a
// time, keeping each move that leaves the puzzle nearer to solvable, or more interesting.
import random { Rng }
import ../rules/board { Board }
import ../rules/forest { Forest, Report, Side, Tile, Witness }
import ../rules/grid { Cell, Heading, Pair }
import ../rules/sight
import ./deduce

// `polish` is how many more moves to try, once the puzzle can be solved.
pub data Recipe { side: Side, pairs: Size, witnesses: Size, trees: Size, polish: Size }

// A candidate that's still unsolvable after this many moves has probably settled in a bad corner.
const patience = 250

// Saved games and shared links name a puzzle by its seed, so a seed must keep giving the same one.
pub fn grow(recipe: Recipe, seed: Int) -> Forest {
  claim sight.has_one_solution(result) and deduce.needs_no_guess(result)

  var rng = random.new(seed)
  loop {
    var candidate = scatter(recipe, edit rng)
    if not make_solvable(edit candidate, edit rng) { continue }
    polish(edit candidate, recipe.polish, edit rng)
    forest = candidate.forest
    has_runner = forest.witnesses().any(witness => witness.report.fled)

    // Nothing is proved about the search, so the solver has the last word.
    if has_runner and deduce.needs_no_guess(forest) { return forest }
  }
}

fn scatter(recipe: Recipe, edit rng: Rng) -> Board {
  var forest = Forest(recipe.side, recipe.pairs)
  for i, cell in rng.sample(forest.cells(), recipe.witnesses + recipe.trees) {
    forest.set(
      cell,
      if i < recipe.trees { :tree } else { :witness(Report { foxes: 0, fled: false }) },
    )
  }

  settle(forest, [], edit rng)
}

// Puts these pairs in the forest, adds any that are missing, and asks the witnesses afresh.
fn settle(take forest: Forest, pairs: [Pair], edit rng: Rng) -> Board {
  var board = stand(forest, pairs)
  while board.pairs.size < forest.pair_count {
    pair = Pair(open_cell(board, edit rng), Heading.all[rng.below(4)])
    board.add(pair) catch _ { continue }
  }

  for witness in forest.witnesses() {
    forest.set(witness.cell, :witness(sight.testimony(board, witness.cell)))
  }

  stand(forest, board.pairs)
}

fn stand(forest: Forest, pairs: [Pair]) -> Board {
  var board = Board(forest)
  for pair in pairs {
    board.add(pair) catch _ { panic("a pair lost its squares") }
  }

  board
}

fn open_cell(board: Board, edit rng: Rng) -> Cell {
  rng.choice(board.forest.cells().filter(cell => board.is_open(cell)))
    else panic("a recipe is too crowded")
}

// Moves one pair, witness or tree.
fn nudge(candidate: Board, edit rng: Rng) -> Board {
  from = rng.choice(candidate.forest.cells().filter(cell => not candidate.is_open(cell)))
    else panic("a recipe is empty")
  var forest = candidate.forest
  if not forest.is_grass(from) {
    forest.set(open_cell(candidate, edit rng), forest.tile(from))
    forest.set(from, Tile.grass)
  }

  settle(forest, candidate.pairs.filter(pair => not pair.covers(from)), edit rng)
}

// How much the solver leaves undone. A fox without a heading counts as half of a pair.
fn shortfall(candidate: Board) -> Int {
  sheet = deduce.work_out(candidate.forest).sheet
  noted = candidate.pairs.count(pair => sheet.note_at(pair.fox) == :fox)
  2 * (candidate.pairs.size - sheet.board.pairs.size) - noted
}

fn make_solvable(edit candidate: Board, edit rng: Rng) -> Bool {
  var least = shortfall(candidate)
  for _ in 0..patience {
    if least == 0 { break }
    next = nudge(candidate, edit rng)
    left = shortfall(next)
    if left <= least { (candidate, least) = (next, left) }
  }

  least == 0
}

fn polish(edit candidate: Board, moves: Size, edit rng: Rng) {
  for _ in 0..moves {
    next = nudge(candidate, edit rng)
    if interest(next) >= interest(candidate) and shortfall(next) == 0 { candidate = next }
  }
}

fn interest(candidate: Board) -> Int {
  candidate.forest.witnesses().sum(witness => witness_interest(candidate, witness))
}

// A fox that's seen from afar is harder to place, and a witness with a wide view says more.
fn witness_interest(candidate: Board, witness: Witness) -> Int {
  Heading.all.sum(toward => {
    distance = min(sight.reach(candidate, witness.cell, toward), 3)
    sees_fox = sight.sighting(candidate, witness.cell, toward) != :no_fox
    if sees_fox { 2 * distance } else { min(distance - 1, 1) }
  })
}
