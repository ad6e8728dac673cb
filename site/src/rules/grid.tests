import ./helpers { pair }

expect Cell(0, 0).name() == "A1"
expect Cell(2, 6).name() == "C7"

test "the tiger is directly behind the fox" {
  tigers = Heading.all.map(heading => pair("C3", heading).tiger().name())
  expect tigers == ["C4", "B3", "C2", "D3"]
}
