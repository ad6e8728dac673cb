import test_tabs { css, open_tab }
import ../player { place, square }

with test_tabs

test "a witness gives its report, and says how the board compares" {
  tab = open_tab("/?forest=tale-7")
  tab.hover(square("E3"))
  expect tab.texts(css(".statement h3, .statement p"))
    == ["“I saw 2 foxes, and I ran!”", "As the board stands, it would see no fox and stay calm."]
  place(tab, "C3", "south")
  place(tab, "E4", "north")
  tab.click(square("E3"))
  expect tab.texts(css(".statement p")) == ["That's true as the board stands."]
  tab.hover("Undo")
  expect tab.count(css(".statement, .beam")) == 0
}

test "lines of sight stop at the first thing, and show what it is" {
  tab = open_tab("/?forest=tale-7")
  place(tab, "C3", "south")
  place(tab, "E4", "north")
  tab.hover(square("E3"))
  expect tab.attribute(css(".beam.north.no_fox line"), "y2") == "-250"
  expect tab.attribute(css(".beam.west.passing_fox line"), "y2") == "-150"
  expect tab.attribute(css(".beam.south.oncoming_fox line"), "y2") == "-50"
  expect tab.count(css(".beam.east line")) == 0
}

test "each witness shows whether it agrees" {
  tab = open_tab("/?forest=tale-7")
  place(tab, "C3", "west")
  expect tab.attribute(css(".witness.doubts"), "transform") == "translate(0 200)"
  expect tab.attribute(css(".witness.agrees"), "transform") == "translate(300 100)"
  expect tab.count(css(".witness.waits")) == 3
  tab.click(square("C3"))
  place(tab, "B3", "west")
  expect tab.attribute(css(".witness.objects"), "transform") == "translate(0 200)"
}

test "the goal says how many pairs to place" {
  expect open_tab("/").is_visible("Place a fox and his tiger so that every report is true.")
  expect open_tab("/?forest=tale-7").is_visible("Place 3 pairs so that every report is true.")
}

test "nobody objects to a right pair that a later one will hide" {
  tab = open_tab("/?forest=tale-7")
  place(tab, "B2", "east")
  expect tab.count(css(".witness.objects")) == 0
  tab.hover(square("D2"))
  expect tab.texts(css(".statement p")) == [
    "As the board stands, it would see 1 fox and run.",
    "Something has to move, unless another pair blocks its view.",
  ]
  place(tab, "E4", "north")
  place(tab, "C3", "south")
  expect tab.is_visible("Every report is true!")
}
