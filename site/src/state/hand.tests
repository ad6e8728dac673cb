import test_tabs { css, open_tab }
import ../player { holds, pairs_drawn, place, square }

with test_tabs

test "a square and an arrow place a fox, with his tiger behind him" {
  tab = open_tab("/")
  place(tab, "C3", "east")
  expect holds(tab, "C3") == "fox heading east" and holds(tab, "B3") == "tiger heading east"
  expect tab.attribute(css(".field .pair > .fox"), "transform") == "translate(200 200)"
  expect tab.attribute(css(".field .pair > .tiger"), "transform") == "translate(100 200)"
  expect tab.attribute(css(".field .carpet"), "transform") == "translate(200 200) rotate(90)"
  expect tab.count(css(".field [data-facing=east]")) == 2
}

test "a click on either creature takes the pair away" {
  tab = open_tab("/")
  place(tab, "C3", "east")
  tab.click(square(each("B3", "C3")))
  expect pairs_drawn(tab) == 0
}

test "a heading with no room for the tiger is refused, and another can be tried" {
  tab = open_tab("/")
  place(tab, "C3", "north")
  expect tab.is_visible("The tiger needs a square of grass directly behind the fox.")
  expect holds(tab, "C3") == "grass"
  tab.click("Head south")
  expect holds(tab, "C2") == "tiger heading south"
}

test "just the arrows that would be refused are dimmed" {
  tab = open_tab("/")
  tab.click(square("C2"))
  headings = ["north", "east", "south", "west"]
  expect headings.map(heading => tab.count(css(".arrow.blocked.{heading}"))) == [0, 0, 0, 1]
  tab.hover("Head west")
  expect tab.count(css(".preview.blocked")) == 1
  tab.hover("Head east")
  expect tab.count(css(".preview")) == 1 and tab.count(css(".preview.blocked")) == 0
}

test "a pair too many is refused" {
  tab = open_tab("/")
  place(tab, "C3", "east")
  tab.click(square("C1"))
  expect tab.is_visible("Every pair is already out. Take one away first.")
}

test "a second click on the square puts the arrows away" {
  tab = open_tab("/")
  tab.click(square("C3"))
  expect tab.is_visible("Head east")
  tab.click(square("C3"))
  expect not tab.is_visible("Head east")
}

test "a drag places a fox heading that way, and another turns him" {
  tab = open_tab("/")
  tab.drag(square("C3"), square("D3"))
  expect holds(tab, "C3") == "fox heading east"
  tab.drag(square("C3"), square("C4"))
  expect holds(tab, "C3") == "fox heading south" and holds(tab, "B3") == "grass"
}

test "a drag that comes back to its start does nothing" {
  tab = open_tab("/")
  tab.hover(square("C3"))
  tab.pointer_down()
  tab.hover(square("B3"))
  expect tab.count(css(".preview .pair.west")) == 1
  tab.hover(square("C3"))
  tab.pointer_up()
  expect pairs_drawn(tab) == 0 and not tab.is_visible("Head east")
}

test "an interrupted touch places nothing, and the next one works" {
  tab = open_tab("/")
  tab.finger_down(square("C3"), 20.0, 20.0)
  tab.finger_move(square("D3"), 20.0, 20.0)
  tab.cancel_touch()
  expect pairs_drawn(tab) == 0
  tab.finger_down(square("C2"), 20.0, 20.0)
  tab.finger_move(square("C1"), 20.0, 20.0)
  tab.finger_up()
  expect holds(tab, "C2") == "fox heading north"
  tab.tap(square("C2"))
  expect pairs_drawn(tab) == 0
}

test "a note tool writes its note, and rubs it out" {
  tab = open_tab("/")
  tab.click("Fox here")
  tab.click(square("C1"))
  expect holds(tab, "C1") == "marked fox here"
  expect tab.attribute(css(".note"), "transform") == "translate(200 0)"
  tab.click(square("C1"))
  expect holds(tab, "C1") == "grass"
}

test "a right click goes through the notes" {
  tab = open_tab("/")
  for expected in ["marked no fox", "marked fox here", "grass"] {
    tab.right_click(square("C1"))
    expect holds(tab, "C1") == expected
  }
}

test "a stroke marks a line as one move, and spares the other kind of note" {
  tab = open_tab("/")
  tab.click("Fox here")
  tab.click(square("C3"))
  tab.click("No fox")
  tab.drag(square("D3"), square("B3"))
  row = ["A3", "B3", "C3", "D3"]
  expect row.map(name => holds(tab, name))
    == ["grass", "marked no fox", "marked fox here", "marked no fox"]
  tab.click("Undo")
  expect row.map(name => holds(tab, name)) == ["grass", "grass", "marked fox here", "grass"]
}

test "Undo puts the arrows away" {
  tab = open_tab("/")
  tab.right_click(square("C1"))
  tab.click(square("C3"))
  expect tab.is_visible("Head east")
  tab.click("Undo")
  expect not tab.is_visible("Head east")
}

test "a second finger drops the stroke that the first had begun" {
  tab = open_tab("/")
  tab.click("No fox")
  tab.finger_down(square("A3"), 20.0, 20.0)
  tab.finger_move(square("C3"), 20.0, 20.0)
  expect tab.count(css(".note")) == 3
  tab.finger_down(square("A1"), 20.0, 20.0, finger: 2)
  tab.finger_up(finger: 2)
  tab.finger_up()
  expect tab.count(css(".note")) == 0 and tab.is_disabled("Undo")
}

test "Escape calls off a drag" {
  tab = open_tab("/")
  tab.hover(square("C3"))
  tab.pointer_down()
  tab.hover(square("D3"))
  tab.press("escape")
  tab.pointer_up()
  expect pairs_drawn(tab) == 0 and not tab.is_visible("Head east")
}

test "a tiger that's already somebody's escort is refused" {
  tab = open_tab("/?forest=tale-4")
  place(tab, "A1", "west")
  place(tab, "C1", "east")
  expect tab.is_visible("A pair is in the way. No creature belongs to two pairs.")
  expect holds(tab, "B1") == "tiger heading west" and holds(tab, "C1") == "grass"
}
