// How tabs share a save while there's room for it. unsaved.tests has what happens when there isn't.
import random
import test_tabs { open_tab }
import ../making/sample_drafts { small }
import ../player { contents, draft_link, holds, make_by_hand, open_ready_draft, place, put, square }

with test_tabs

test "two tabs share a puzzle, and Undo in one can't erase the other's move" {
  (first, second, elsewhere) = (open_tab("/"), open_tab("/"), open_tab("/?forest=tale-2"))
  elsewhere.right_click(square("B1"))
  first.right_click(square("C1"))
  place(second, "C3", "east")
  expect holds(second, "C1") == "marked no fox" and holds(first, "C3") == "fox heading east"
  expect first.is_disabled("Undo") and not elsewhere.is_disabled("Undo")
}

const saved_elsewhere =
  `{"sheets":{"tale-8":{"pairs":[{"fox":{"x":1,"y":1},"heading":"east"}]}},"solved":["tale-1"]}`

test "a tab that was frozen doesn't save over what another did meanwhile" {
  tab = open_tab("/?forest=tale-8")
  tab.store(:local, "progress", saved_elsewhere, is_heard: false)
  tab.right_click(square("D1"))
  expect tab.is_visible("This puzzle has changed in another tab, so that move wasn't made.")
  expect holds(tab, "B2") == "fox heading east" and holds(tab, "D1") == "grass"
  tab.right_click(square("D1"))
  tab.reload()
  expect holds(tab, "B2") == "fox heading east" and holds(tab, "D1") == "marked no fox"
}

test "no kind of move loses a pair that another tab has saved unheard" {
  set_time_limit(3m)
  tab = open_tab("/?forest=tale-8")
  for move in ["shift+up", "x", "f", "delete", "ctrl+z", "ctrl+shift+z", "enter", "hint", "clear"] {
    // This leaves a note to erase, a move to undo and one to redo.
    tab.store(:local, "progress", `{}`)
    tab.press_in(square("D2"), "x")
    tab.press_in(square("D1"), "x")
    tab.press("ctrl+z")
    tab.press("3")
    tab.store(:local, "progress", saved_elsewhere, is_heard: false)
    match move {
      "hint" => for button in ["Hint", "Tell me", "Do it for me"] { tab.click(button) }
      "clear" => tab.click("Clear")
      else => tab.press_in(square("D2"), move)
    }

    tab.reload()
    expect holds(tab, "B2") == "fox heading east"
  }
}

test "two tabs share the draft, and Undo in one can't erase the other's change" {
  tabs = [open_tab(draft_link), open_tab(draft_link)]
  var rng = random.new(1), trees = Set<Text>()
  names = ["A1", "B1", "C1"]
  for _ in 0..12 {
    (which, name) = (rng.below(2), names[rng.below(3)])
    put(tabs[which], "Tree", name)
    if trees.has(name) { _ = trees.swap_remove(name) } else { trees.add(name) }
    expect not tabs[which].is_disabled("Undo") and tabs[1 - which].is_disabled("Undo")
    for tab in tabs {
      expect names.all(it => (holds(tab, it) == "tree") == trees.has(it))
    }
  }
}

test "a tab that was frozen doesn't save over another's draft" {
  tab = make_by_hand(small())
  theirs = `{"side":6,"trees":[{"x":0,"y":0}],"witnesses":[],"pairs":[]}`
  tab.store(:local, "draft", theirs, is_heard: false)
  tab.click(each("Undo", "Clear", "8 × 8", square("B2")))
  expect tab.is_visible("The draft has changed in another tab, so that change wasn't made.")
  expect contents(tab) == ["A1 tree"] and tab.stored(:local, "draft") == theirs
}

test "one tab names the draft while another changes it, and keeps its Undo" {
  (namer, builder) = (open_tab(draft_link), open_tab(draft_link))
  namer.type("Name", "At ")
  put(builder, "Tree", "A1")
  namer.press("2")
  builder.click("Undo")
  expect [namer, builder].all(tab => tab.value("Name") == "At 2" and contents(tab) == [])
  builder.type("Name", "Dusk")
  expect namer.value("Name") == "Dusk"
}

test "a tab that was frozen saves over neither another's name nor its board" {
  tab = open_ready_draft()
  theirs = `{"side":6,"trees":[{"x":0,"y":0}],"witnesses":[],"pairs":[]}`
  tab.store(:local, "draft", theirs, is_heard: false)
  tab.type("Name", "Dusk")
  expect contents(tab) == ["A1 tree"] and tab.value("Name") == "Dusk"

  tab.store(:local, "draft", theirs.replace("[]\}", `[],"name":"Dawn"}`), is_heard: false)
  tab.press("y")
  expect tab.is_visible("The draft has changed in another tab, so that change wasn't made.")
  expect tab.value("Name") == "Dawn"

  tab.store(:local, "draft", theirs.replace("[]\}", `[],"name":"Noon"}`), is_heard: false)
  put(tab, "Tree", "B1")
  tab.reload()
  expect contents(tab) == ["A1 tree", "B1 tree"] and tab.value("Name") == "Noon"
}
