// What becomes of changes that couldn't be saved, when other tabs are saving too.
import test_tabs { BrowserTab, css, open_tab, wait }
import ../player { contents, draft_link, holds, place, put, put_pairs, square }

with test_tabs

const not_saved = "Your changes couldn't be saved on this device."

fn says_dropped(tab: BrowserTab) -> Bool { tab.screen().contains("unsaved changes were dropped") }

// The squares that have a No fox note, or in the draft a tree.
fn marked(tab: BrowserTab) -> List<Text> {
  mark = if tab.address() == draft_link { ", tree]" } else { ", marked no fox]" }
  tab.screen().lines().filter(line => line.ends_with(mark)).map(line => Text(line[1..3]))
}

fn with_no_room(tab: BrowserTab, moves: fn()) {
  tab.set_storage_full(true)
  moves()
  expect tab.is_visible(not_saved)
  tab.set_storage_full(false)
}

test "another tab's draft and name win over changes that couldn't be saved" {
  (first, second) = (open_tab(draft_link), open_tab(draft_link))
  put_pairs(first, "A1:west")
  with_no_room(first, () => put_pairs(first, "A2:west"))
  put_pairs(second, "A3:west D3:west")
  second.type("Name", "Dusk")

  // Nobody is looking at the first tab meanwhile.
  wait(1m)
  expect says_dropped(first) and not says_dropped(second) and first.is_disabled("Undo")
  put_pairs(first, "A4:west")
  for tab in [first, second, open_tab(draft_link)] {
    expect contents(tab).filter(it => it.contains("fox")).map(it => Text(it[..2]))
      == ["A1", "A3", "D3", "A4"]
    expect tab.value("Name") == "Dusk"
  }
}

test "a board is saved whole once there's room, though another tab played another chapter" {
  (first, second) = (open_tab("/?forest=tale-4"), open_tab("/?forest=tale-6"))
  put(first, "No fox", "A1")
  with_no_room(first, () => put(first, "No fox", "B2"))
  put(second, "No fox", "A2")
  expect not first.is_disabled("Undo")
  put(first, "No fox", "D1")
  expect not first.is_visible(not_saved) and not says_dropped(first)
  for tab in [first, second] { tab.reload() }

  expect marked(first) == ["A1", "D1", "B2"] and marked(second) == ["A2"]
}

test "a seal that couldn't be saved is saved with the next move, even on another board" {
  (first, second) = (open_tab("/"), open_tab("/?forest=tale-6"))
  with_no_room(first, () => place(first, "B2", "west"))
  put(second, "No fox", "A2")
  first.click(each("Clear", "Next chapter"))
  first.right_click(square("B1"))
  second.click("Forests")
  expect second.is_visible("1 of 15 solved") and marked(second) == ["A2"]
}
