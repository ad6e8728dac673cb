import ./helpers { at }

const sample = Forest.from_map(1, """
  .  #  2!
  .  .  .
  0  .  .
  """)

test "a map gives the trees and the witnesses" {
  expect sample.tile(at("B1")) == :tree
  expect sample.tile(at("A2")) == :grass
  expect sample.witnesses() == [
    Witness { cell: at("C1"), report: Report { foxes: 2, fled: true } },
    Witness { cell: at("A3"), report: Report { foxes: 0, fled: false } },
  ]
}

test "there are trees beyond every edge" {
  expect sample.tile(each(Cell(-1, 2), Cell(3, 0), Cell(0, -1), Cell(1, 3))) == :tree
}
