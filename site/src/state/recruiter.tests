import test_tabs { BrowserTab, becomes_true, css, wait }
import ../making/sample_drafts { draft_of, hopeless, seven_pairs }
import ../player {
  contents, copy_link, holds, make_by_hand, open_draft, put, put_pairs, square, appraisal,
  wait_for_forest,
}

with test_tabs

const adding = "Adding witnesses…"

fn add(tab: BrowserTab) {
  tab.click("Add witnesses")
  expect tab.is_visible(adding)
  expect becomes_true(1s, () => not tab.is_visible(adding))
}

test "seven pairs get witnesses in one step, with none to spare, unless the draft is changed" {
  set_time_limit(5m)
  tab = open_draft(seven_pairs())
  pairs = contents(tab)
  tab.click(square("A1"))
  expect tab.is_visible("A forest has at most 7 pairs. Take one away first.")
  add(tab)
  expect appraisal(tab) == "Ready"
  fuller = contents(tab)
  expect fuller.filter(it => not it.contains("saw")) == pairs
  for witness in fuller.filter(it => it.contains("saw")) {
    tab.press_in(square(witness[..2]), "delete")
    expect appraisal(tab) != "Ready"
    tab.press("ctrl+z")
  }

  tab.click("Undo")
  expect contents(tab) == pairs and tab.is_disabled("Undo")
  tab.click("Add witnesses")
  put(tab, "Tree", "A1")
  wait(10s)
  expect holds(tab, "A1") == "tree" and contents(tab)[1..] == pairs and not tab.is_visible(adding)
}

test "where no witness could help, it says that it failed and changes nothing" {
  tab = open_draft(hopeless())
  before = contents(tab)
  add(tab)
  expect tab.has_text(css(".toast"), "Adding witnesses failed")
  expect contents(tab) == before and tab.is_disabled("Undo")
}

test "the witnesses are dropped by a change that's undone, by leaving, and by another tab" {
  tab = open_draft(draft_of(4, pairs: "B2:west"))
  theirs = `{"side":4,"trees":[],"witnesses":[],"pairs":[]}`
  tab.click("Add witnesses")
  way = each("nothing", "undone", "left", "heard", "unheard")
  match way {
    "nothing" => {}
    "undone" => for button in ["5 × 5", "Undo"] { tab.click(button) }
    "left" => {
      for button in ["Forests", "1. The Boast"] { tab.click(button) }
      tab.back()
    }
    else => tab.store(:local, "draft", theirs, is_heard: way == "heard")
  }

  wait(10s)
  expect (tab.count(css(".field .witness")) > 0) == (way == "nothing")
  if way.ends_with("heard") { expect tab.stored(:local, "draft") == theirs }
}

test "it can fail where witnesses that are placed by hand make the draft Ready" {
  set_time_limit(2m)
  pairs = "D2:north C1:north D4:west B2:south"
  tab = make_by_hand(draft_of(5, trees: "B3 E3 E5", witnesses: "A1 A2 A3 B4 C5", pairs: pairs))
  expect appraisal(tab) == "More than one solution"
  (before, saved) = (contents(tab), tab.stored(:local, "draft"))
  add(tab)
  expect tab.has_text(css(".toast"), "Adding witnesses failed")
  expect contents(tab) == before and tab.stored(:local, "draft") == saved

  put(tab, "Witness", "E1 E2 C3 A4 C4 A5")
  expect appraisal(tab) == "Ready"
    and copy_link(tab) == "/?forest=made-5-4-0ggg11ggg10t0gt00agg0g0gt"
  tab.click("Play it")
  wait_for_forest(tab)
  put_pairs(tab, pairs)
  expect tab.is_visible("Every report is true!")
}
