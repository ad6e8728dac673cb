// Random boards whose witnesses all tell the truth, and sheets that are partway to them.
import random
import ../rules/board { Board }
import ../rules/forest { Forest }
import ../rules/grid { Heading, Pair }
import ../rules/helpers { board_of }
import ../rules/sheet { Sheet }
import ../rules/sight

pub fn truthful_scene(seed: Int) -> Board {
  var rng = random.new(seed)
  var forest = Forest(3 + rng.below(4), 1 + rng.below(5))
  var crowd = Board(forest)
  for cell in rng.sample(forest.cells(), 9) {
    pair = Pair(cell, Heading.all[rng.below(4)])
    if crowd.refusal(pair) is none { crowd.add(pair) }
  }

  forest = Forest(forest.side, crowd.pairs.size)
  taken = forest.cells().filter(cell => crowd.is_open(cell) and rng.chance(0.35))
  for cell in taken { forest.set(cell, :tree) }

  among_trees = board_of(forest, crowd.pairs)
  for cell in taken {
    if rng.chance(0.75) {
      forest.set(cell, :witness(sight.testimony(among_trees, cell)))
    }
  }

  board_of(forest, crowd.pairs)
}

pub fn partway_to(solution: Board, seed: Int) -> Sheet {
  var rng = random.new(seed)
  share = rng.float()
  var sheet = Sheet(solution.forest)
  for pair in solution.pairs {
    if rng.chance(share) { sheet.place(pair) }
  }

  for cell in solution.forest.cells() {
    has_fox = solution.pairs.any(pair => pair.fox == cell)
    if rng.chance(share) {
      sheet.set_note(cell, if has_fox { :fox } else { :no_fox })
    }
  }

  sheet
}
