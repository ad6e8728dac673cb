import random
import test_tabs { css, open_tab, wait }
import ../player { follow_hints_to_the_end, holds, pairs_drawn, place, square, wait_for_forest }

with test_tabs

test "a solution starts the procession, and comes back when it's over" {
  tab = open_tab("/?forest=tale-3")
  place(tab, "B2", "south")
  expect tab.texts(css(".ending p")) == ["1 witness ran, and the fox takes all the credit."]
  wait(800ms)
  expect tab.attribute(css(".runaway.south"), "transform") == "translate(100 300)"
  expect tab.attribute(css(".bystander"), "transform") == "translate(300 100)"
  wait(700ms)
  expect tab.count(css(".walker:first-child[style*='100px 100px']")) == 1
  expect tab.count(css(".walker [data-facing=east]")) == 2
  expect tab.count(css(".speech")) == 1
  wait(9s)
  expect tab.count(css(".marchers")) == 0 and pairs_drawn(tab) == 1
  expect holds(tab, "B2") == "fox heading south"
}

test "a calm witness is drawn running, once the fox turns toward it" {
  tab = open_tab("/?forest=tale-3")
  place(tab, "B2", "south")
  wait(800ms)
  expect tab.count(css(".runaway")) == 1
  wait(700ms)
  expect tab.attribute(css(".runaway.east"), "transform") == "translate(300 100)"
  expect tab.count(css(".runaway")) == 2 and tab.count(css(".bystander")) == 0
}

test "a full board that's wrong starts nothing" {
  tab = open_tab("/?forest=tale-3")
  place(tab, "B3", "south")
  expect tab.count(css(".ending, .marchers")) == 0
  expect tab.is_visible("Every pair is out, but 1 witness objects.")
}

test "the procession can be stopped, and watched again" {
  tab = open_tab("/")
  place(tab, "B2", "west")
  tab.click("Stop the walk")
  wait(1s)
  expect tab.count(css(".marchers")) == 0
  tab.click("Watch them go")
  expect tab.count(css(".marchers")) == 1
}

test "Space doesn't take a pair off the board while it's out walking" {
  tab = open_tab("/")
  place(tab, "B2", "west")
  wait(3s)
  expect tab.is_focused(square("B2"))
  tab.press("space")
  expect holds(tab, "B2") == "fox heading west" and tab.count(css(".marchers")) == 1
  tab.click("Stop the walk")
  tab.press_in(square("B2"), "space")
  expect holds(tab, "B2") == "grass"
}

test "nothing that's done to a square changes the sheet during the procession" {
  set_time_limit(2m)
  tab = open_tab("/")
  place(tab, "B2", "west")
  saved = tab.stored(:local, "progress")
  keys = ["enter", "space", "delete", "f", "x", "shift+up", "shift+down", "shift+right"]
  for tool in ["1", "2", "3"] {
    for name in ["B2", "C2", "C3"] {
      tab.press(tool)
      for key in keys {
        tab.press_in(square(name), key)
        expect tab.stored(:local, "progress") == saved
      }

      tab.fire_event(square(name), "contextmenu")
      expect tab.stored(:local, "progress") == saved and tab.count(css(".marchers")) == 1
    }
  }
}

test "a note on a solved board doesn't start the procession again" {
  tab = open_tab("/")
  place(tab, "B2", "west")
  tab.reload()
  tab.right_click(square("C1"))
  expect holds(tab, "C1") == "marked no fox" and tab.count(css(".marchers")) == 0
}

test "the procession starts by itself just when a move turns an unsolved board into a solved one" {
  set_time_limit(2m)
  tab = open_tab("/")
  moves = [
    ("B2", "shift+left"),
    ("B2", "delete"),
    ("C3", "x"),
    ("C3", "delete"),
    ("C3", "ctrl+z"),
    ("C3", "ctrl+shift+z"),
  ]
  var rng = random.new(1), wins = 0
  for _ in 0..60 {
    (name, key) = moves[rng.below(moves.size)]
    was_solved = tab.count(css(".ending")) == 1
    tab.press_in(square(name), key)
    is_win = not was_solved and tab.count(css(".ending")) == 1
    expect tab.is_visible("Stop the walk") == is_win
    if is_win {
      wins += 1
      tab.click("Stop the walk")
    }
  }

  expect wins >= 3
}

test "leaving the solution stops its procession" {
  tab = open_tab("/")
  place(tab, "B2", "west")
  wait(1s)
  tab.click(each("Undo", "Clear", "Next chapter"))
  wait(1s)
  expect tab.count(css(".marchers, .ending")) == 0 and pairs_drawn(tab) == 0
}

test "the next chapter has nothing to undo" {
  tab = open_tab("/")
  place(tab, "B2", "west")
  tab.click("Next chapter")
  expect tab.is_visible("Passing By") and tab.is_disabled("Undo")
}

test "the last chapter ends the tale, and leads into the wild" {
  set_time_limit(3m)
  tab = open_tab("/?forest=tale-15")
  follow_hints_to_the_end(tab)
  expect tab.has_text(css(".ending"), "6 witnesses ran, and the foxes take all the credit.")
  expect tab.has_text(css(".ending"), "That's the end of the tale.")
  tab.click("Another forest")
  wait_for_forest(tab)
  expect tab.is_visible("A wild forest") and tab.is_visible("0 of 5 pairs")
}
