import test_tabs { css, open_tab, wait }
import ../making/sample_drafts { like_chapter_7, seven_pairs }
import ../player {
  chapter_7_link, contents, copy_link, draft_link, heading, named, open_draft, open_ready_draft,
  place, put, put_pairs, small_link, appraisal,
}

with test_tabs

const full = "Abcdefghij".repeat(4)

test "the link has the name at once, and spaces alone are no name" {
  tab = open_ready_draft()
  expect tab.value("Name") == "" and copy_link(tab) == small_link
  tab.type("Name", "  Hare's Alarm  ")
  expect tab.value("Name") == "  Hare's Alarm  " and tab.is_visible("Ready")
  friend = open_tab(copy_link(tab), browser: "friend")
  expect heading(friend) == ["A made forest", "Hare's Alarm", "0 of 1 pair"]
  place(friend, "B2", "west")
  expect friend.is_visible("Every report is true!")

  expect tab.value("Name") == "Hare's Alarm"
  tab.type("Name", "   ")
  expect copy_link(tab) == small_link
}

test "a friend's forest has exactly the name, as plain text, and exactly the puzzle" {
  set_time_limit(2m)
  name = each("狐假虎威", "Tom & Jerry #2? 50% + 1/2", "<b>Fox</b>", "made-5-3", "🦊 at dusk", full)
  tab = open_ready_draft()
  tab.type("Name", name)
  friend = open_tab(copy_link(tab), browser: "friend")
  expect heading(friend) == ["A made forest", name, "0 of 1 pair"]
  expect contents(friend) == ["A2 saw 1 fox and ran", "D2 tree", "B4 saw 1 fox and stayed calm"]
}

test "Play it opens the forest under its name" {
  tab = open_draft(like_chapter_7())
  tab.type("Name", "Three Cousins")
  expect appraisal(tab) == "Ready"
  tab.click("Play it")
  expect heading(tab) == ["A made forest", "Three Cousins", "0 of 3 pairs"]
  expect tab.address() == named(chapter_7_link, "Three Cousins") and tab.count(css("input")) == 0
}

test "the field takes no 41st character, and its caret stays where it was" {
  tab = open_ready_draft()
  tab.type("Name", "{full}k")
  expect tab.value("Name") == full
  for key in ["home", "right", "k"] { tab.press(key) }

  expect tab.value("Name") == full and copy_link(tab) == named(small_link, full)
  for key in ["home", "right", "k", "backspace", "z"] { tab.press_in("Name", key) }

  expect tab.value("Name") == "z{full[1..]}"
  tab.type("Name", "")
  tab.paste("Name", "🦊".repeat(50))
  expect tab.value("Name") == "🦊".repeat(40)
}

test "keys edit the name, which Undo, Redo, Clear and the sizes leave alone" {
  tab = open_ready_draft()
  whole = contents(tab)
  tab.click("Tree")
  tab.type("Name", "1 2 3 foxx")
  tab.press("backspace")
  expect tab.value("Name") == "1 2 3 fox" and contents(tab) == whole and tab.is_disabled("Undo")
  expect tab.texts(css(".tools [aria-pressed=true]")) == ["Tree"]
  for button in ["6 × 6", "Clear", "Undo", "Redo", "Undo", "Undo"] {
    tab.click(button)
    expect tab.value("Name") == "1 2 3 fox"
  }

  expect tab.count(css(".square")) == 16 and contents(tab) == whole
  tab.reload()
  expect tab.value("Name") == "1 2 3 fox" and contents(tab) == whole
  open_tab(draft_link).type("Name", "Dusk")
  expect tab.value("Name") == "Dusk"
}

test "Escape and Undo's keys do nothing to the board from the field" {
  tab = open_draft(seven_pairs())
  put(tab, "Tree", "A1 B1")
  tab.click("Undo")
  whole = contents(tab)
  expect appraisal(tab) == "More than one solution"
  tab.click("Show another")
  tab.type("Name", "Dusk")
  for key in ["escape", "enter", "shift+left", "delete", "ctrl+z", "ctrl+shift+z"] {
    tab.press(key)
    expect contents(tab) == whole and tab.is_visible("Show just mine")
  }
}

test "naming doesn't stop Add witnesses, nor they the name" {
  tab = open_tab(draft_link)
  put_pairs(tab, "B2:west")
  tab.click("Add witnesses")
  tab.type("Name", "Dusk")
  expect tab.is_visible("Adding witnesses…")
  wait(1s)
  expect appraisal(tab) == "Ready" and tab.value("Name") == "Dusk"
}
