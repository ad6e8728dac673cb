import ../solver/scenes { truthful_scene }

test "the first to run are just those who said that they ran" (seed: u32) {
  scene = truthful_scene(seed)
  var procession = Procession(scene)
  procession.advance()
  fled = scene.forest.witnesses().filter(witness => witness.report.fled)
  expect procession.runaways.keys() == fled.map(witness => witness.cell)
  expect procession.board.pairs == scene.pairs
}

test "at every step, each tiger takes the square that his own fox has left" (seed: u32) {
  var procession = Procession(truthful_scene(seed))
  procession.advance()
  for _ in 0..20 {
    foxes = procession.board.pairs.map(pair => pair.fox)
    procession.advance()
    expect procession.board.pairs.map(pair => pair.tiger()) == foxes
  }
}
