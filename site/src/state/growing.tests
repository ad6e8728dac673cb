// What the page does while a forest grows. In a test, that takes 10 ms of the page's time.
import json
import random
import test_tabs { css, open_tab, wait }
import ../player { choose, holds, place, square, wait_for_forest }

with test_tabs

const growing = "Growing the forest…"

test "Back leaves a growing wildwood for good, and keys meanwhile do nothing" {
  set_time_limit(2m)
  tab = open_tab("/?forest=tale-7")
  place(tab, "B2", "east")
  saved = tab.stored(:local, "progress")
  choose(tab, "Wildwood")
  expect tab.is_visible(growing) and tab.count(css(".square")) == 0
  for key in ["ctrl+z", "h", "h"] { tab.press(key) }

  expect tab.is_visible(growing) and tab.count(css(".hint")) == 0
  expect ["Undo", "Redo", "Clear", "Hint"].all(button => tab.is_disabled(button))
  tab.back()
  for _ in 0..2 {
    expect tab.is_visible("Chapter 7 of 15") and holds(tab, "B2") == "fox heading east"
    expect tab.count(css(".hint")) == 0 and not tab.is_visible(growing)
    wait(5s)
  }

  tab.click("Forests")
  expect not tab.is_visible("Unfinished") and tab.stored(:local, "progress") == saved
}

test "Forests and How to play open while a forest grows, and another can be chosen" {
  tab = open_tab("/")
  choose(tab, "Grove")
  tab.click("How to play")
  expect tab.count(css("figure")) == 4
  tab.click("Close")
  expect tab.is_visible(growing) and tab.texts(css(".tally p, .leaf")) == []
  choose(tab, "Glade")
  expect tab.is_visible(growing)
  wait(5s)
  expect tab.is_visible("0 of 3 pairs") and tab.count(css(".square")) == 25
  expect not tab.is_visible(growing)
}

test "a forest shows what another tab saved of it while it grew" {
  tab = open_tab("/?forest=glade-0")
  expect tab.is_visible(growing)
  tab.store(:local, "progress", `{"sheets":{"glade-0":{"notes":[[{"x":1,"y":0},"fox"]]}}}`)
  wait_for_forest(tab)
  expect holds(tab, "B1") == "marked fox here"
}

test "no witness speaks in a new forest until it's pointed at" {
  tab = open_tab("/?forest=glade-0")
  wait_for_forest(tab)
  choose(tab, "7. What You Can't See")
  tab.focus(square("B2"))
  tab.back()
  wait_for_forest(tab)
  expect holds(tab, "B2").contains("saw 2 foxes") and tab.count(css(".statement")) == 0
}

test "however a player hurries between forests, each move is saved under its own" {
  set_time_limit(5m)

  // Each has grass on a square where the notes of no other go.
  forests = [
    ("tale-7", "7. What You Can't See", "D1"),
    ("glade-0", "Glade 0", "B1"),
    ("grove-12", "Grove 12", "A1"),
  ]
  tab = open_tab("/")
  for (id, _, name) in forests {
    tab.visit("/?forest={id}")
    wait_for_forest(tab)
    tab.press_in(square(name), "x")
  }

  var rng = random.new(1), trail: List<Int> = [2], notes = ["no_fox"; 3], hurried = 0
  for _ in 0..50 {
    next = rng.below(3)
    if next == trail[trail.size - 1] { continue }
    if trail.size > 1 and next == trail[trail.size - 2] {
      tab.back()
      _ = trail.pop()
    } else {
      choose(tab, forests[next].1)
      trail.push(next)
    }

    if rng.chance(0.5) { wait(20ms) }
    for key in ["ctrl+z", "ctrl+shift+z", "h", "x", "delete"] {
      if tab.is_visible(growing) { tab.press(key) }
    }

    if tab.is_visible(growing) {
      hurried += 1
    } else {
      notes[next] = if notes[next] == "fox" { "no_fox" } else { "fox" }
      tab.press_in(square(forests[next].2), if notes[next] == "fox" { "f" } else { "x" })
    }

    saved = json.parse(tab.stored(:local, "progress") else panic("nothing was saved"))
    for i, (id, _, name) in forests {
      expect saved.at("sheets").at(id).json()
        == json.fill(`{"pairs":[],"notes":[[{"x":?,"y":0},?]]}`, name[0] - 'A', notes[i])
    }
  }

  expect hurried >= 5
}
