import test_tabs { open_tab }
import ../player { holds, square }

with test_tabs

test "a puzzle can be solved by keyboard alone" {
  tab = open_tab("/")
  tab.focus(square("A1"))
  for key in ["up", "down", "right", "enter", "left"] { tab.press(key) }

  expect tab.is_visible("Every report is true!") and tab.is_focused(square("B2"))
}

test "each key does what the help says" {
  tab = open_tab("/")
  tab.focus(square("C3"))
  steps = [
    ("x", "marked no fox"),
    ("f", "marked fox here"),
    ("shift+right", "fox heading east"),
    ("shift+down", "fox heading south"),
    ("ctrl+z", "fox heading east"),
    ("ctrl+shift+z", "fox heading south"),
    ("delete", "marked fox here"),
    ("backspace", "grass"),
    ("3", "grass"),
    ("enter", "marked no fox"),
  ]
  for (key, expected) in steps {
    tab.press(key)
    expect holds(tab, "C3") == expected
  }
}

test "Escape puts away the arrows and the hint" {
  tab = open_tab("/")
  tab.click(square("C3"))
  tab.press("h")
  expect tab.is_visible("Head east") and tab.is_visible("Tell me")
  tab.press("escape")
  expect not tab.is_visible("Head east") and not tab.is_visible("Tell me")
}

test "Tab still reaches the board after a move to a smaller one" {
  tab = open_tab("/?forest=tale-15")
  tab.focus(square("H8"))
  tab.click("Forests")
  tab.click("1. The Boast")
  expect tab.attribute(square("A1"), "tabindex") == "0"
}

test "holding H gives the hint's question, and not its answer" {
  tab = open_tab("/")
  tab.key_down("h")
  tab.key_repeat("h")
  tab.key_up("h")
  expect tab.is_visible("Tell me")
}

test "a held key acts once, unless it moves the focus or undoes" {
  set_time_limit(2m)
  tab = open_tab("/?forest=tale-8")

  // There's a pair over a note at B2, and a note at D3.
  tab.press_in(square("B2"), "f")
  tab.press("shift+right")
  tab.press_in(square("D3"), "x")
  for key in ["h", "f", "x", "enter", "delete", "backspace", "1", "2", "3", "escape"] {
    for name in ["D3", "B2"] {
      tab.focus(square(name))
      tab.key_down(key)
      pressed = tab.screen()
      tab.key_repeat(key)
      expect tab.screen() == pressed
      tab.key_up(key)
      tab.press("escape")
    }

    // This puts back whatever the key took away.
    tab.press_in(square("B2"), "shift+right")
  }
}

test "a held arrow goes on moving, and a held Undo goes on undoing" {
  tab = open_tab("/")
  tab.press_in(square("B3"), "x")
  tab.key_down("right")
  tab.key_repeat("right")
  tab.key_up("right")
  tab.press("x")
  expect holds(tab, "B3") == "marked no fox" and holds(tab, "D3") == "marked no fox"
  tab.key_down("ctrl")
  tab.key_down("z")
  tab.key_repeat("z")
  expect holds(tab, "B3") == "grass" and holds(tab, "D3") == "grass"
}

test "Escape on an arrow goes back to its square" {
  tab = open_tab("/")
  tab.press_in(square("C3"), "enter")
  tab.press("tab")
  expect tab.is_focused("Head north")
  tab.press("escape")
  tab.press("enter")
  expect tab.is_focused(square("C3")) and tab.is_visible("Head north")
}

test "however the arrows are put away, the focus goes back to their square" {
  tab = open_tab("/")
  for key in ["escape", "x", "delete", "2", "ctrl+z", "enter", "right"] {
    tab.press("1")
    if key == "right" { tab.press_in(square("C3"), "delete") }
    tab.press_in(square("C3"), "enter")
    tab.press_in("Head east", key)
    expect not tab.is_visible("Head east") and tab.is_focused(square("C3"))
  }
}
