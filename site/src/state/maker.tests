import test_tabs { css, open_tab, wait }
import ../making/sample_drafts { small }
import ../player {
  choose, contents, draft_link, holds, make_by_hand, put, put_pairs, square, appraisal,
}

with test_tabs

const small_contents: List<Text> = [
  "A2 saw 1 fox and ran",
  "B2 fox heading west",
  "C2 tiger heading west",
  "D2 tree",
  "B4 saw 1 fox and stayed calm",
]

test "Forests opens an empty 5 by 5 draft, and Back returns to the puzzle" {
  tab = open_tab("/")
  tab.click("No fox")
  choose(tab, "Make a forest")
  expect tab.count(css(".square")) == 25 and contents(tab) == []
  expect tab.texts(css(".tools button")) == ["Pair", "Witness", "Tree"]
  expect tab.texts(css("[aria-pressed=true]")) == ["Pair", "5 × 5"]
  expect ["Undo", "Redo", "Clear"].all(button => tab.is_disabled(button))
  tab.click("Tree")
  tab.back()
  expect tab.is_visible("The Boast") and tab.texts(css("[aria-pressed=true]")) == ["Pair"]
}

test "a witness shows what it would truly say, and each tool removes its own kind" {
  tab = make_by_hand(small())
  expect contents(tab) == small_contents and tab.texts(css(".field .report.fled")) == ["1"]
  tab.press_in(square("B2"), "shift+up")
  expect holds(tab, "A2").ends_with("saw 1 fox and stayed calm")
  expect holds(tab, "B4").ends_with("saw no fox and stayed calm")
  put(tab, "Pair", "B3")
  put(tab, "Tree", "D2")
  put(tab, "Witness", "B4")
  expect contents(tab) == ["A2 saw no fox and stayed calm"]
  tab.press_in(square("A2"), "delete")
  expect contents(tab) == []
}

test "nothing goes on a taken square, and the refusal says why" {
  tab = make_by_hand(small())
  refusals = [
    ("Tree", "C2", "C2 is taken, since a tiger stands there."),
    ("Tree", "A2", "A2 is taken, since a witness stands there."),
    ("Witness", "B2", "B2 is taken, since a fox stands there."),
    ("Witness", "D2", "D2 is taken, since a tree stands there."),
    ("Pair", "D2", "A fox can only stand on grass."),
  ]
  for (tool, name, reason) in refusals {
    put(tab, tool, name)
    expect tab.is_visible(reason) and contents(tab) == small_contents
    wait(5s)
  }
}

test "a change of size is one step, and Clear keeps the size" {
  tab = open_tab(draft_link)
  put_pairs(tab, "D4:west")
  tab.click("4 × 4")
  expect tab.count(css(".square")) == 16 and contents(tab) == []
  tab.click("5 × 5")
  expect contents(tab) == []
  for _ in 0..2 { tab.click("Undo") }

  expect contents(tab) == ["D4 fox heading west", "E4 tiger heading west"]
  tab.click("Redo")
  expect tab.count(css(".square")) == 16
  put(tab, "Tree", "A1")
  tab.click("Clear")
  expect tab.count(css(".square")) == 16 and contents(tab) == []
  tab.click("Undo")
  expect contents(tab) == ["A1 tree"]
}

test "nothing that's done in the draft reaches the puzzle behind it" {
  tab = open_tab("/")
  tab.right_click(square("C1"))
  tab.click("Hint")
  saved = tab.stored(:local, "progress")
  choose(tab, "Make a forest")
  expect tab.count(css(".subject")) == 0
  for key in ["ctrl+z", "x", "f", "h", "shift+left", "delete", "2", "enter", "3", "enter"] {
    tab.press_in(square("B2"), key)
  }

  tab.right_click(square("C3"))
  tab.click("Clear")
  expect tab.stored(:local, "progress") == saved
  tab.back()
  expect holds(tab, "C1") == "marked no fox" and tab.is_visible("Tell me")
}

test "opening the draft stops a procession, and drops a growing forest" {
  tab = open_tab(each("/", "/?forest=glade-0"))
  if tab.is_visible("The Boast") { player.place(tab, "B2", "west") }
  expect tab.count(css(".marchers")) == 1 or tab.is_visible("Growing the forest…")
  choose(tab, "Make a forest")
  put(tab, "Tree", "A1")
  expect contents(tab) == ["A1 tree"] and tab.count(css(".marchers, .rope")) == 0
}

test "the draft outlasts a reload, and damage to the puzzles' save" {
  tab = make_by_hand(small())
  expect tab.stored(:local, "progress") is none
  tab.store(:local, "progress", "oops")
  tab.reload()
  expect tab.count(css(".square")) == 16 and contents(tab) == small_contents
}

test "after Clear and a reload, just the size and the name are left" {
  tab = make_by_hand(small())
  tab.type("Name", "Dusk")
  tab.click("Clear")
  expect not tab.is_disabled("Undo")
  tab.reload()
  expect tab.count(css(".square")) == 16 and contents(tab) == [] and tab.value("Name") == "Dusk"
  expect appraisal(tab) == "Place a pair" and tab.is_disabled("Undo")
}
