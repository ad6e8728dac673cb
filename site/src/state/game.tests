import test_tabs { css, open_tab }
import ../player { holds, pairs_drawn, square }

with test_tabs

test "moves, and Clear, can be undone and redone" {
  tab = open_tab("/")
  expect tab.is_disabled("Undo") and tab.is_disabled("Redo") and tab.is_disabled("Clear")
  player.place(tab, "C3", "east")
  tab.right_click(square("C1"))
  tab.click("Clear")
  expect pairs_drawn(tab) == 0 and holds(tab, "C1") == "grass"
  tab.click("Undo")
  tab.click("Undo")
  expect holds(tab, "C3") == "fox heading east" and holds(tab, "C1") == "grass"
  tab.click("Redo")
  expect holds(tab, "C1") == "marked no fox"
}

test "a move that changes nothing leaves nothing to undo" {
  tab = open_tab("/")
  player.place(tab, "C3", "north")
  tab.right_click(square("A1"))
  expect tab.is_disabled("Undo")
}

test "turning a fox the way that he's already heading isn't a move" {
  tab = open_tab("/?forest=tale-8")
  player.place(tab, "B2", "east")
  player.place(tab, "D3", "south")
  tab.right_click(square("D1"))
  tab.click("Undo")
  tab.press_in(square("B2"), "shift+right")
  expect not tab.is_disabled("Redo")
  tab.click("Undo")
  expect holds(tab, "D3") == "grass"
}

test "pairs and notes outlast a reload, and belong to one puzzle" {
  tab = open_tab("/")
  player.place(tab, "C3", "east")
  tab.right_click(square("B1"))
  tab.visit("/?forest=tale-2")
  expect holds(tab, "C3") == "grass" and holds(tab, "B1") == "grass"
  tab.back()
  tab.reload()
  expect holds(tab, "C3") == "fox heading east" and holds(tab, "B1") == "marked no fox"
}

test "the page opens at the unfinished puzzle, or else at the next chapter" {
  tab = open_tab("/?forest=tale-3")
  tab.right_click(square("A2"))
  expect open_tab("/").address() == "/?forest=tale-3"
  player.place(tab, "B2", "south")
  expect open_tab("/").address() == "/?forest=tale-4"
  tab.reload()
  expect tab.is_visible("Watch them go")
}

test "a saved game that breaks the rules loses just the pairs that break them" {
  tab = open_tab("/?forest=tale-4")
  pairs = [
    `{"fox":{"x":0,"y":0},"heading":"west"}`,
    `{"fox":{"x":2,"y":0},"heading":"east"}`,
    `{"fox":{"x":9223372036854775807,"y":0},"heading":"west"}`,
  ]
  tab.store(:local, "progress", `{"sheets":{"tale-4":{"pairs":[` + pairs.join(",") + `]}}}`)
  tab.reload()
  expect pairs_drawn(tab) == 1 and holds(tab, "A1") == "fox heading west"
}
