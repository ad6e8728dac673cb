// Random boards whose witnesses all tell the truth, and sheets that are partway to them.
import random
import ../rules/board { Board }
import ../rules/forest { Forest }
import ../rules/grid { Heading, Pair }
import ../rules/helpers { board_of }
import ../rules/sheet { Sheet }
import ../rules/sight

// These are up to 6 by 6 with 5 pairs, which is small enough to search.
pub fn truthful_scene(seed: Int) -> Board {
  var rng = random.new(seed)
  scene_in(Forest(3 + rng.below(4), 1 + rng.below(5)), edit rng, tries: 9)
}

// These are 7 by 7 or 8 by 8 with up to 7 pairs, as the page's largest are.
pub fn large_scene(seed: Int) -> Board {
  var rng = random.new(seed)
  scene_in(Forest(7 + rng.below(2), 5 + rng.below(3)), edit rng, tries: 30)
}

test "large scenes often reach the page's largest size" {
  scenes = List.filled_by(60, seed => large_scene(seed))
  expect scenes.count(scene => scene.forest.side == 8 and scene.pairs.size == 7) >= 5
}

fn scene_in(take forest: Forest, edit rng: random.Rng, tries: Size) -> Board {
  var crowd = Board(forest)
  for cell in rng.sample(forest.cells(), tries) {
    pair = Pair(cell, Heading.all[rng.below(4)])
    if crowd.refusal(pair) is none { crowd.add(pair) }
  }

  forest = Forest(forest.side, crowd.pairs.size)
  taken = forest.cells().filter(cell => crowd.is_open(cell) and rng.chance(0.35))
  for cell in taken { forest.set(cell, :tree) }

  among_trees = board_of(forest, crowd.pairs)
  for cell in taken {
    if rng.chance(0.75) {
      forest.set(cell, :witness(sight.testimony(among_trees, cell)))
    }
  }

  board_of(forest, crowd.pairs)
}

pub fn partway_to(solution: Board, seed: Int) -> Sheet {
  var rng = random.new(seed)
  share = rng.float()
  var sheet = Sheet(solution.forest)
  for pair in solution.pairs {
    if rng.chance(share) { sheet.place(pair) }
  }

  for cell in solution.forest.cells() {
    has_fox = solution.pairs.any(pair => pair.fox == cell)
    if rng.chance(share) {
      sheet.set_note(cell, if has_fox { :fox } else { :no_fox })
    }
  }

  sheet
}
