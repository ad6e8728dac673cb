import random
import test_tabs { css, open_tab, wait }
import ../making/sample_drafts { small }
import ../player {
  choose, contents, draft_link, holds, make_by_hand, put, put_pairs, small_link, square,
  wait_for_forest,
}

with test_tabs

const small_contents: List<Text> = [
  "A2 saw 1 fox and ran",
  "B2 fox heading west",
  "C2 tiger heading west",
  "D2 tree",
  "B4 saw 1 fox and stayed calm",
]

test "Forests opens an empty 5 by 5 draft, and Back returns to the puzzle" {
  tab = open_tab("/")
  tab.click("No fox")
  choose(tab, "Make a forest")
  expect tab.count(css(".square")) == 25 and contents(tab) == []
  expect tab.texts(css(".tools button")) == ["Pair", "Witness", "Tree"]
  expect tab.texts(css("[aria-pressed=true]")) == ["Pair", "5 × 5"]
  expect ["Undo", "Redo", "Clear"].all(button => tab.is_disabled(button))
  tab.click("Tree")
  tab.back()
  expect tab.is_visible("The Boast") and tab.texts(css("[aria-pressed=true]")) == ["Pair"]
}

test "a witness shows what it would truly say, and each tool removes its own kind" {
  tab = make_by_hand(small())
  expect contents(tab) == small_contents and tab.texts(css(".field .report.fled")) == ["1"]
  tab.press_in(square("B2"), "shift+up")
  expect holds(tab, "A2").ends_with("saw 1 fox and stayed calm")
  expect holds(tab, "B4").ends_with("saw no fox and stayed calm")
  put(tab, "Pair", "B3")
  put(tab, "Tree", "D2")
  put(tab, "Witness", "B4")
  expect contents(tab) == ["A2 saw no fox and stayed calm"]
  tab.press_in(square("A2"), "delete")
  expect contents(tab) == []
}

test "nothing goes on a taken square, and the refusal says why" {
  tab = make_by_hand(small())
  refusals = [
    ("Tree", "C2", "C2 is taken, since a tiger stands there."),
    ("Tree", "A2", "A2 is taken, since a witness stands there."),
    ("Witness", "B2", "B2 is taken, since a fox stands there."),
    ("Witness", "D2", "D2 is taken, since a tree stands there."),
    ("Pair", "D2", "A fox can only stand on grass."),
  ]
  for (tool, name, reason) in refusals {
    put(tab, tool, name)
    expect tab.is_visible(reason) and contents(tab) == small_contents
    wait(5s)
  }
}

test "a change of size is one step, and Clear keeps the size" {
  tab = open_tab(draft_link)
  put_pairs(tab, "D4:west")
  tab.click("4 × 4")
  expect tab.count(css(".square")) == 16 and contents(tab) == []
  tab.click("5 × 5")
  expect contents(tab) == []
  for _ in 0..2 { tab.click("Undo") }

  expect contents(tab) == ["D4 fox heading west", "E4 tiger heading west"]
  tab.click("Redo")
  expect tab.count(css(".square")) == 16
  put(tab, "Tree", "A1")
  tab.click("Clear")
  expect tab.count(css(".square")) == 16 and contents(tab) == []
  tab.click("Undo")
  expect contents(tab) == ["A1 tree"]
}

test "nothing that's done in the draft reaches the puzzle behind it" {
  tab = open_tab("/")
  tab.right_click(square("C1"))
  tab.click("Hint")
  saved = tab.stored(:local, "progress")
  choose(tab, "Make a forest")
  expect tab.count(css(".subject")) == 0
  for key in ["ctrl+z", "x", "f", "h", "shift+left", "delete", "2", "enter", "3", "enter"] {
    tab.press_in(square("B2"), key)
  }

  tab.right_click(square("C3"))
  tab.click("Clear")
  expect tab.stored(:local, "progress") == saved
  tab.back()
  expect holds(tab, "C1") == "marked no fox" and tab.is_visible("Tell me")
}

test "opening the draft stops a procession, and drops a growing forest" {
  tab = open_tab(each("/", "/?forest=glade-0"))
  if tab.is_visible("The Boast") { player.place(tab, "B2", "west") }
  expect tab.count(css(".marchers")) == 1 or tab.is_visible("Growing the forest…")
  choose(tab, "Make a forest")
  put(tab, "Tree", "A1")
  expect contents(tab) == ["A1 tree"] and tab.count(css(".marchers, .rope")) == 0
}

test "the draft outlasts a reload, and damage to the puzzles' save" {
  tab = make_by_hand(small())
  expect tab.stored(:local, "progress") is none
  tab.store(:local, "progress", "oops")
  tab.reload()
  expect tab.count(css(".square")) == 16 and contents(tab) == small_contents
}

test "two tabs share the draft, and Undo in one can't erase the other's change" {
  tabs = [open_tab(draft_link), open_tab(draft_link)]
  var rng = random.new(1), trees = Set<Text>()
  names = ["A1", "B1", "C1"]
  for _ in 0..12 {
    (which, name) = (rng.below(2), names[rng.below(3)])
    put(tabs[which], "Tree", name)
    if trees.has(name) { _ = trees.swap_remove(name) } else { trees.add(name) }
    expect not tabs[which].is_disabled("Undo") and tabs[1 - which].is_disabled("Undo")
    for tab in tabs {
      expect names.all(it => (holds(tab, it) == "tree") == trees.has(it))
    }
  }
}

test "a tab that was frozen doesn't save over another's draft" {
  tab = make_by_hand(small())
  theirs = `{"side":6,"trees":[{"x":0,"y":0}],"witnesses":[],"pairs":[]}`
  tab.store(:local, "draft", theirs, is_heard: false)
  tab.click(each("Undo", "Clear", "8 × 8", square("B2")))
  expect tab.is_visible("The draft has changed in another tab, so that change wasn't made.")
  expect contents(tab) == ["A1 tree"] and tab.stored(:local, "draft") == theirs
}

test "a damaged draft starts empty and says so, and costs no note or seal" {
  notice = "Something in your saved draft couldn't be read, so it starts empty."
  tab = make_by_hand(small())
  tab.visit(small_link)
  wait_for_forest(tab)
  tab.right_click(square("B1"))
  player.place(tab, "B2", "west")
  progress = tab.stored(:local, "progress")
  damaged = (tab.stored(:local, "draft") else panic("nothing was saved")).replace("west", "up")

  // The page may find the damage as it loads, hear of it, or come on it as the draft is opened.
  way = each(0..3)
  tab.store(:local, "draft", damaged, is_heard: way == 0)
  if way == 1 { tab.reload() }
  choose(tab, "Make a forest")
  expect tab.count(css(".square")) == 25 and contents(tab) == [] and tab.is_visible(notice)
  put(tab, "Tree", "A1")
  expect tab.stored(:local, "draft.unread") == damaged
  tab.reload()
  expect contents(tab) == ["A1 tree"] and not tab.is_visible(notice)
  expect tab.stored(:local, "progress") == progress
}
