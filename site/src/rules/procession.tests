import ../solver/scenes { truthful_scene }
import ./forest { Forest }
import ./helpers { at, board_of, pair }

test "the first to run are just those who said that they ran" (seed: u32) {
  scene = truthful_scene(seed)
  var procession = Procession(scene)
  procession.advance()
  fled = scene.forest.witnesses().filter(witness => witness.report.fled)
  expect procession.runaways.keys() == fled.map(witness => witness.cell)
  expect procession.board.pairs == scene.pairs
}

test "at every step, each tiger takes the square that his own fox has left" (seed: u32) {
  var procession = Procession(truthful_scene(seed))
  procession.advance()
  for _ in 0..20 {
    foxes = procession.board.pairs.map(pair => pair.fox)
    procession.advance()
    expect procession.board.pairs.map(pair => pair.tiger()) == foxes
  }
}

// Who runs on each beat, and which way.
fn flights(map: Str, pairs: [Pair], beats: Size) -> List<Text> {
  var procession = Procession(board_of(Forest.from_map(pairs.size, map), pairs)), log = List<Text>()
  for _ in 0..beats {
    gone = procession.runaways.size
    procession.advance()
    log.push(procession.runaways.map((cell, way) => "{cell.name()} {way.name}")[gone..].join(", "))
  }

  log
}

test "a calm animal runs once the fox turns toward it" {
  map = """
    .  .  .  .
    1  .  .  .
    .  .  .  .
    0  .  .  .
    """
  expect flights(map, [pair("D2", :north)], beats: 3) == ["", "A2 west", ""]
}

test "an animal that was hidden behind a runaway runs a beat later, but not one behind a tree" {
  map = """
    0  #  0  1! .  .  .
    .  .  .  .  .  .  .
    .  .  .  .  .  .  .
    .  .  .  .  .  .  .
    .  .  .  .  .  .  .
    .  .  .  .  .  .  .
    .  .  .  .  .  .  .
    """
  expect flights(map, [pair("F1", :west)], beats: 4) == ["D1 west", "C1 west", "", ""]
}

// Looks along each fox's own path, where the code looks out from the witness.
fn ways_to_run(forest: Forest, pairs: [Pair], witness: Cell) -> List<Heading> {
  pairs.filter_map(walker => {
    var ahead = walker.fox.step(walker.heading)
    while forest.is_grass(ahead) and not pairs.any(other => other.covers(ahead)) {
      ahead = ahead.step(walker.heading)
    }

    if ahead == witness { walker.heading } else { none }
  })
}

test "on every beat, just those who see a pair coming run, and away from it" {
  var late_runners = 0
  for seed in 0..150 {
    var procession = Procession(truthful_scene(seed))
    for beat in 0..14 {
      before = copy procession
      procession.advance()
      expect before.runaways.all((cell, way) => procession.runaways.get(cell) == way)
      for witness in before.board.forest.witnesses() {
        ways = ways_to_run(before.board.forest, procession.board.pairs, witness.cell)
        if procession.runaways.get(witness.cell) is some(way) {
          expect ways.has(way)
          if beat > 0 { late_runners += 1 }
        } else {
          expect ways.is_empty()
        }
      }
    }
  }

  expect late_runners > 100
}
