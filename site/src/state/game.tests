import test_tabs { open_tab }
import ../player { holds, pairs_drawn, square }

with test_tabs

test "moves, and Clear, can be undone and redone" {
  tab = open_tab("/")
  expect tab.is_disabled("Undo") and tab.is_disabled("Redo") and tab.is_disabled("Clear")
  player.place(tab, "C3", "east")
  tab.right_click(square("C1"))
  tab.click("Clear")
  expect pairs_drawn(tab) == 0 and holds(tab, "C1") == "grass"
  tab.click("Undo")
  tab.click("Undo")
  expect holds(tab, "C3") == "fox heading east" and holds(tab, "C1") == "grass"
  tab.click("Redo")
  expect holds(tab, "C1") == "marked no fox"
}

test "a move that changes nothing leaves nothing to undo" {
  tab = open_tab("/")
  player.place(tab, "C3", "north")
  tab.right_click(square("A1"))
  expect tab.is_disabled("Undo")
}
