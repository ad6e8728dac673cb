import test_tabs { css, open_tab }
import ../making/sample_drafts { like_chapter_7, too_hard }
import ../player {
  chapter_7_link, choose, contents, copy_link, draft_link, follow_hints_to_the_end, holds,
  offers_link, open_draft, open_ready_draft, pairs_drawn, put, put_pairs, small_link, square,
  appraisal, wait_for_forest,
}

with test_tabs

test "the link goes with a change, and Undo brings back the same one" {
  tab = open_ready_draft()
  expect offers_link(tab) and copy_link(tab) == small_link
  expect tab.is_visible("The link has been copied.")
  tab.press_in(square("B2"), "shift+up")
  expect not offers_link(tab)
  expect appraisal(tab) != "Ready" and not offers_link(tab)
  tab.click("Undo")
  expect appraisal(tab) == "Ready" and copy_link(tab) == small_link
}

test "a draft that the hints can't finish has no link" {
  tab = open_draft(too_hard())
  expect appraisal(tab) != "Ready" and not offers_link(tab)
}

test "the same puzzle has the same link, however it was built" {
  tab = open_tab(draft_link)
  tab.click("6 × 6")
  put_pairs(tab, "F6:east B2:west")
  put(tab, "Tree", "E1 D2")
  put(tab, "Witness", "B4 A2")
  tab.click("4 × 4")
  expect appraisal(tab) == "Ready" and copy_link(tab) == small_link
}

test "one Undo brings back a draft that was made smaller, and its link" {
  tab = open_draft(like_chapter_7())
  whole = contents(tab)
  tab.click("4 × 4")
  expect contents(tab) == [
    "A1 tree", "C1 tree", "A2 tiger heading east", "B2 fox heading east", "C2 tiger heading south",
    "D2 saw no fox and stayed calm", "A3 saw 1 fox and stayed calm", "C3 fox heading south",
    "B4 saw 1 fox and stayed calm",
  ]
  tab.click("Undo")
  expect contents(tab) == whole and appraisal(tab) == "Ready" and copy_link(tab) == chapter_7_link
}

test "a draft with chapter 7's reports is played and sealed apart from chapter 7" {
  set_time_limit(3m)
  tab = open_tab(draft_link)
  put(tab, "Tree", "A1 C1 A5")
  put(tab, "Witness", "D2 A3 E3 B4")
  put_pairs(tab, "B2:east C3:south E4:north")
  expect appraisal(tab) != "Ready" and not offers_link(tab)
  put(tab, "Witness", "C5")
  expect appraisal(tab) == "Ready" and copy_link(tab) == chapter_7_link
  expect tab.count(css(".marchers")) == 0 and tab.stored(:local, "progress") is none
  made = contents(tab)

  tab.click("Play it")
  wait_for_forest(tab)
  expect tab.is_visible("0 of 3 pairs") and tab.address() == chapter_7_link
  follow_hints_to_the_end(tab)
  expect tab.count(css(".marchers")) == 3
  expect contents(tab).filter(it => not it.contains("marked")) == made
  expect tab.stored(:local, "progress")?.contains("\"solved\":[\"{chapter_7_link[9..]}\"]") == true
  tab.click("Forests")
  expect tab.is_visible("0 of 15 solved")
  tab.click("7. What You Can't See")
  expect pairs_drawn(tab) == 0

  choose(tab, "Make a forest")
  expect contents(tab) == made
  tab.reload()
  expect contents(tab) == made

  // The link's forest doesn't follow the draft.
  tab.click("Clear")
  tab.visit(chapter_7_link)
  wait_for_forest(tab)
  expect holds(tab, "E4") == "fox heading north" and tab.is_visible("Every report is true!")
}
