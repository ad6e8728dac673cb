import test_tabs { BrowserTab, becomes_true, css, open_tab, wait }
import ../making/sample_drafts { draft_of, like_chapter_7, too_hard }
import ../player {
  contents, draft_link, holds, make_by_hand, offers_link, open_draft, open_ready_draft, put,
  put_pairs, square, appraisal,
}
import ../rules/helpers { at }

with test_tabs

// Where the pairs of the other solution are drawn.
fn other_drawn(tab: BrowserTab) -> Text? { tab.attribute(css(".another .carpet"), "transform") }

const a3_north = "translate(0 200) rotate(0)"

test "the appraisal follows a draft as it's built, and Show another leaves it unchanged" {
  tab = open_tab(draft_link)
  expect tab.is_visible("Place a pair")
  tab.click("4 × 4")
  put(tab, "Witness", "A2")
  expect tab.is_visible("Place a pair") and contents(tab) == ["A2 saw no fox and stayed calm"]
  put_pairs(tab, "B2:west")
  expect appraisal(tab) == "More than one solution" and tab.count(css(".another")) == 0
  (before, saved) = (contents(tab), tab.stored(:local, "draft"))
  tab.click("Show another")
  expect other_drawn(tab) == "translate(200 100) rotate(270)" or other_drawn(tab) == a3_north
  expect contents(tab) == before and tab.stored(:local, "draft") == saved

  put(tab, "Tree", "D2")
  expect appraisal(tab) == "More than one solution" and tab.count(css(".another")) == 0
  tab.click("Show another")
  expect other_drawn(tab) == a3_north and tab.count(css(".replaced .pair.west")) == 1
  expect tab.is_visible("The other has A3 north, in blue, in place of your B2 west.")
  if each(true, false) { tab.click("Show just mine") } else { tab.press("escape") }
  expect tab.count(css(".another, .replaced")) == 0

  put(tab, "Witness", "B4")
  expect holds(tab, "B4").ends_with("saw 1 fox and stayed calm") and appraisal(tab) == "Ready"
}

test "the pairs that both solutions have are drawn as they were" {
  tab = open_draft(like_chapter_7().with_fixture(at("C5"), none))
  expect appraisal(tab) == "More than one solution"
  tab.click("Show another")
  expect tab.is_visible("The other has B5 west, in blue, in place of your B2 east.")
  expect other_drawn(tab) == "translate(100 400) rotate(270)"
  expect tab.count(css(".field .pair")) == 4 and tab.count(css(".replaced .pair.east")) == 1
}

test "a draft that the hints can't finish has the pairs that they don't reach marked" {
  tab = open_draft(too_hard())
  expect appraisal(tab) == "The hints can't finish it"
  expect tab.is_visible("They don't reach A3 west. There's no other solution.")
  expect tab.attribute(css(".unreached rect"), "transform") == "translate(0 200) rotate(270)"
}

test "changes are taken while it's checking, and an earlier draft's appraisal never shows" {
  tab = open_ready_draft()
  tab.click("Witness")

  // In a test, a check takes 10 ms of the page's time. Every other press makes the draft ready.
  for i, pause in [0ms, 0ms, 4ms, 8ms, 9ms, 20ms, 6ms, 6ms, 20ms, 3ms, 20ms] {
    tab.click(square("B4"))
    wrong = if i % 2 == 0 { "Ready" } else { "More than one solution" }
    if i == 0 { expect tab.is_visible("Checking…") }
    expect not tab.is_visible(wrong)
    wait(pause)
    expect not tab.is_visible(wrong)
  }

  expect appraisal(tab) == "More than one solution"
}

// It has a second solution, with C7 east, F5 west, H2 north and E3 south, that isn't found in time.
test "where the search gives up, the page says so, and Add witnesses still makes it Ready" {
  set_time_limit(5m)
  draft = draft_of(
    8,
    trees: "F1 D3 H4 B5 A6 F6 B8 C8 D8 E8 F8 H8",
    witnesses: "E1 G2 D4 F4 A5 C5 H5 C6 A7 E7 A8 G8",
    pairs: "F7:west F3:east B6:north C2:south D6:west G6:south E5:east",
  )
  tab = make_by_hand(draft)
  expect appraisal(tab) == "The hints can't finish it"
  expect tab.is_visible(
    "They don't reach F7 west, F3 east, B6 north, C2 south, G6 south and E5 east. "
      + "The search for another solution gave up."
  )
  expect tab.count(css(".unreached")) == 6
  expect not offers_link(tab) and not tab.is_visible("Show another")
  tab.click("Add witnesses")
  expect becomes_true(1s, () => tab.is_visible("Ready"))
}
