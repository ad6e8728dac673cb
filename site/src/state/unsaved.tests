// What becomes of changes that couldn't be saved, in one tab or when others are saving too.
import random
import test_tabs { BrowserTab, css, open_tab, wait }
import ../player {
  choose, contents, copy_link, dawn_link, draft_link, dusk_link, heading, holds, marked, named,
  open_ready_draft, place, put, put_pairs, small_link, square, unfinished, wait_for_forest,
}

with test_tabs

const not_saved = "Your changes couldn't be saved on this device."

fn says_dropped(tab: BrowserTab) -> Bool { tab.screen().contains("unsaved changes were dropped") }

fn with_no_room(tab: BrowserTab, moves: fn()) {
  tab.set_storage_full(true)
  moves()
  expect tab.is_visible(not_saved)
  tab.set_storage_full(false)
}

test "the game goes on when nothing can be saved" {
  tab = open_tab("/")
  tab.set_storage_full(true)
  tab.right_click(square("C1"))
  place(tab, "B2", "west")
  expect tab.count(css(".ending")) == 1 and holds(tab, "C1") == "marked no fox"
  tab.click("Next chapter")
  tab.right_click(square("B1"))
  tab.back()
  expect holds(tab, "B2") == "fox heading west"
}

test "making goes on when nothing can be saved" {
  tab = open_tab(draft_link)
  put(tab, "Tree", "A1")
  tab.set_storage_full(true)
  put(tab, "Tree", "B1 C1")
  tab.set_storage_full(false)
  put(tab, "Tree", "D1")
  tab.reload()
  expect contents(tab) == ["A1 tree", "B1 tree", "C1 tree", "D1 tree"]
}

test "naming goes on when nothing can be saved" {
  tab = open_ready_draft()
  tab.set_storage_full(true)
  tab.type("Name", "Dusk")
  expect tab.value("Name") == "Dusk" and copy_link(tab) == named(small_link, "Dusk")
}

test "a board shows just the moves made on it, whichever saves fail, and whatever other puzzles do" {
  set_time_limit(3m)
  tabs = [open_tab("/?forest=tale-8"), open_tab("/?forest=tale-6")]
  names = ["A2", "D2", "B3"]
  var rng = random.new(1), marked = Set<(Int, Text)>()
  for _ in 0..30 {
    (which, name) = (rng.below(2), names[rng.below(names.size)])
    tabs[which].set_storage_full(rng.chance(0.4))
    tabs[which].press_in(square(name), "x")
    if marked.has((which, name)) {
      _ = marked.swap_remove((which, name))
    } else {
      marked.add((which, name))
    }

    for i, tab in tabs {
      expect names.filter(it => holds(tab, it) != "grass")
        == names.filter(it => marked.has((i, it)))
    }
  }
}

test "another tab's draft and name win over changes that couldn't be saved" {
  (first, second) = (open_tab(draft_link), open_tab(draft_link))
  put_pairs(first, "A1:west")
  with_no_room(first, () => put_pairs(first, "A2:west"))
  put_pairs(second, "A3:west D3:west")
  second.type("Name", "Dusk")

  // Nobody is looking at the first tab meanwhile.
  wait(1m)
  expect says_dropped(first) and not says_dropped(second) and first.is_disabled("Undo")
  put_pairs(first, "A4:west")
  for tab in [first, second, open_tab(draft_link)] {
    expect contents(tab).filter(it => it.contains("fox")).map(it => Text(it[..2]))
      == ["A1", "A3", "D3", "A4"]
    expect tab.value("Name") == "Dusk"
  }
}

test "a board is saved whole once there's room, though another tab played another chapter" {
  (first, second) = (open_tab("/?forest=tale-4"), open_tab("/?forest=tale-6"))
  put(first, "No fox", "A1")
  with_no_room(first, () => put(first, "No fox", "B2"))
  put(second, "No fox", "A2")
  expect not first.is_disabled("Undo")
  put(first, "No fox", "D1")
  expect not first.is_visible(not_saved) and not says_dropped(first)
  for tab in [first, second] { tab.reload() }

  expect marked(first) == ["A1", "D1", "B2"] and marked(second) == ["A2"]
}

test "a seal that couldn't be saved is saved with the next move, even on another board" {
  (first, second) = (open_tab("/"), open_tab("/?forest=tale-6"))
  with_no_room(first, () => place(first, "B2", "west"))
  put(second, "No fox", "A2")
  first.click(each("Clear", "Next chapter"))
  first.right_click(square("B1"))
  expect marked(second) == ["A2"]
  second.click("Forests")
  expect second.is_visible("1 of 15 solved")
}

// Each place is chosen by this entry in Forests, and has grass on these squares.
data Place { entry: Text, grass: Text }

const places = [
  Place {
    entry: "Make a forest",
    grass: "A1 B1 C1 D1 E1 A2 B2 C2 D2 E2 A3 B3 C3 D3 E3 A4 B4 C4 D4 E4",
  },
  Place {
    entry: "6. The Narrow Glade",
    grass: "A1 B1 D1 A2 C2 D2 A3 B3 D3 E3 A4 B4 C4 D4 A5 B5 D5 E5",
  },
  Place { entry: "8. Three Kings", grass: "A1 C1 D1 A2 B2 C2 D2 E2 B3 C3 D3 A4 C4 E4 B5 D5 E5" },
]

test "whichever saves fail, nothing that was saved is lost, and nothing else without a word" {
  set_time_limit(5m)
  tabs = [open_tab("/"), open_tab("/")]
  var rng = random.new(each(1, 2)), at = [0, 0], turns = [0, 0, 0], drops = 0, late_saves = 0

  // The marks that are saved in each place, and each tab's own wherever it has unsaved ones.
  var saved = List.filled(3, List<Text>()), unsaved = List.filled(2, Map<Int, List<Text>>())
  for tab in tabs { choose(tab, places[0].entry) }

  for _ in 0..30 {
    (mover, here, is_full) = (rng.below(2), rng.below(3), rng.chance(0.45))
    (tab, other) = (tabs[mover], 1 - mover)
    if at[mover] != here { choose(tab, places[here].entry) }
    at[mover] = here
    expect marked(tab) == (unsaved[mover].get(here) else saved[here])

    name = places[here].grass.words().list()[turns[here]]
    turns[here] += 1
    tab.set_storage_full(is_full)
    tab.press_in(square(name), "3")
    tab.press("enter")
    unsaved[mover].get_or_insert(here, saved[here]).push(name)

    // The puzzles are saved together, and the draft apart.
    var was_dropped = false
    for i in 0..3 {
      if is_full or (i == 0) != (here == 0) { continue }
      saved[i] = unsaved[mover].swap_remove(i) else continue
      if i != here { late_saves += 1 }
      if unsaved[other].swap_remove(i) is not none { was_dropped = true }
    }

    for i, each_tab in tabs {
      expect marked(each_tab) == (unsaved[i].get(at[i]) else saved[at[i]])
    }

    expect says_dropped(tabs[other]) == was_dropped and not says_dropped(tab)
    if was_dropped { drops += 1 }
    while says_dropped(tabs[other]) { tabs[other].click(css("[data-kind]:last-child button")) }
  }

  tabs[0].reload()
  for i in 0..3 {
    choose(tabs[0], places[i].entry)
    expect marked(tabs[0]) == saved[i]
  }

  expect drops >= 2 and late_saves >= 1
}

test "a frozen tab drops its unsaved changes and its next one, and says so" {
  (address, key, theirs) = each(
    ("/?forest=tale-8", "progress", `{"sheets":{"tale-8":{"notes":[[{"x":2,"y":0},"no_fox"]]}}}`),
    (draft_link, "draft", `{"side":5,"trees":[{"x":2,"y":0}],"witnesses":[],"pairs":[]}`),
  )
  tab = open_tab(address)
  tab.press_in(square("A1"), "3")
  with_no_room(tab, () => tab.click(square("A1")))
  tab.store(:local, key, theirs, is_heard: false)
  tab.click(square("D1"))
  expect says_dropped(tab) and marked(tab) == ["C1"] and tab.stored(:local, key) == theirs
  tab.hide()
  tab.show()
  tab.reload()
  expect tab.stored(:local, key) == theirs
}

test "the notice names the puzzle, which needn't be open, and its unsaved seal goes too" {
  (first, second) = (open_tab("/"), open_tab("/"))
  with_no_room(first, () => place(first, "B2", "west"))
  first.click("Next chapter")
  put(second, "No fox", "C1")
  expect first.is_visible(
    "“The Boast” was saved in another tab, so your unsaved changes were dropped."
  )
  first.back()
  expect holds(first, "B2") == "grass" and marked(first) == ["C1"]
  first.click("Forests")
  expect first.is_visible("0 of 15 solved")
}

test "an unsaved name gives way to another tab's board, and an unsaved board to its name" {
  (first, second) = (open_tab(draft_link), open_tab(draft_link))
  with_no_room(first, () => first.type("Name", "Dawn"))
  put(second, "Tree", "A1")
  expect says_dropped(first) and first.value("Name") == "" and marked(first) == ["A1"]
  with_no_room(second, () => put(second, "Tree", "B1"))
  first.type("Name", "Dusk")
  expect says_dropped(second) and second.value("Name") == "Dusk" and marked(second) == ["A1"]
}

test "making room by erasing the save doesn't drop the unsaved changes" {
  (address, key) = each(("/?forest=tale-8", "progress"), (draft_link, "draft"))
  tab = open_tab(address)
  tab.press_in(square("A1"), "3")
  tab.click(square("A1"))
  with_no_room(tab, () => tab.click(square("C1")))
  tab.store(:local, key, none)
  tab.click(square("D1"))
  expect not says_dropped(tab)
  tab.reload()
  expect marked(tab) == ["A1", "C1", "D1"]
}

test "a puzzle's unsaved moves give way to a save under its other name" {
  (dusk, dawn) = (open_tab(dusk_link), open_tab(dawn_link))
  for tab in [dusk, dawn] { wait_for_forest(tab) }

  put(dusk, "No fox", "A1")
  expect marked(dawn) == ["A1"]
  with_no_room(dusk, () => put(dusk, "No fox", "B1"))
  put(dawn, "No fox", "C1")
  expect marked(dusk) == ["A1", "C1"]
  expect dusk.is_visible("“Dusk” was saved in another tab, so your unsaved changes were dropped.")
  for (tab, name) in [(dusk, "Dusk"), (dawn, "Dawn")] {
    expect heading(tab) == ["A made forest", name, "0 of 1 pair"]
    expect unfinished(tab) == ["Dawn 4 × 4, 1 pair"]
  }
}
