import test_tabs { css, open_tab }
import ./making/sample_drafts { like_chapter_7, seven_pairs }
import ./making/recruit { with_witnesses }
import ./player {
  appraisal, choose, contents, copy_link, dusk_link, is_in_window, open_draft, open_on_phone, place,
  put, reach_by_keys, small_link, square, wait_for_forest,
}

with test_tabs

test "the first chapter's forest is drawn" {
  tab = open_tab("/")
  expect tab.texts(css(".letters span")) == ["A", "B", "C", "D"]
  expect tab.count(css(".field .leafy")) == 4
  expect tab.texts(css(".field .report.fled")) == ["1"]
  expect tab.attribute(css(".field .witness"), "transform") == "translate(0 100)"
}

test "the README's example runs as it's shown" {
  tab = open_tab(small_link)
  wait_for_forest(tab)
  expect contents(tab) == ["A2 saw 1 fox and ran", "D2 tree", "B4 saw 1 fox and stayed calm"]
  place(tab, "B2", "west")
  expect tab.is_visible("Every report is true!")

  choose(tab, "Make a forest")
  tab.click("4 × 4")
  place(tab, "B2", "west")
  expect appraisal(tab) == "More than one solution"
  put(tab, "Witness", "A2 B4")
  put(tab, "Tree", "D2")
  expect appraisal(tab) == "Ready"
  tab.type("Name", "Dusk")
  expect copy_link(tab) == dusk_link
}

test "the largest forest fits a phone, even with arrows at its edge" {
  tab = open_tab("/?forest=tale-15")
  tab.resize(each(340, 390), 720)
  tab.click(square("H3"))
  expect not tab.overflows_horizontally(css("html"))
  tab.click("Head east")
  expect tab.is_visible("1 of 7 pairs")
}

test "a phone that's held sideways shows the whole board, its buttons, and all of a hint" {
  (width, height) = each((800, 380), (568, 320), (667, 375), (932, 430))
  tab = open_tab("/?forest=tale-15")
  tab.resize(width, height)
  expect tab.count(css(".square")) == 64 and tab.count(css(".controls button")) == 7
  expect is_in_window(tab, css(".clearing, .square, .controls button"), width, height)
  expect not tab.overflows_horizontally(css("html, .controls button"))
  for corner in ["A1", "H8"] {
    tab.click(square(corner))
    expect is_in_window(tab, css(".arrow"), width, height)
  }

  tab.click("Hint")
  tab.click("Tell me")
  expect tab.texts(css(".hint h3")) == ["A fox at D6, heading west, made the monkey at A6 run."]
  expect tab.has_text(css(".hint li:last-child"), "the monkey at A6")
  for part in [".hint h3", ".hint li:last-child", ".hint .primary"] {
    tab.scroll_by(css(".clearing"), 0.0, tab.bounding_box(css(part)).y - 100.0)
    expect is_in_window(tab, css("{part}, .clearing"), width, height)
  }
}

test "a phone shows all of an 8 by 8 draft, its tools and its appraisal, either way up" {
  set_time_limit(2m)
  (width, height) = each((390, 800), (800, 380))
  ready = with_witnesses(like_chapter_7().resized(8)) else panic("it failed")
  for draft in [seven_pairs(), ready] {
    tab = open_draft(draft)
    tab.resize(width, height)
    if appraisal(tab) != "Ready" { tab.click("Show another") }
    expect tab.count(css(".square")) == 64 and tab.count(css(".tools button")) == 3
    shown = css(".square, .controls button, .appraisal :is(h3, button, a)")
    expect is_in_window(tab, shown, width, height)
    expect not tab.overflows_horizontally(css("html, .controls button"))
  }
}

test "a forest can be made and played by keys alone" {
  set_time_limit(2m)
  tab = open_tab("/")
  for control in ["Forests", "Make a forest", "4 × 4"] { reach_by_keys(tab, control) }

  // Enter on A1 brings up the arrows, and choosing a tool puts them away.
  reach_by_keys(tab, square("A1"))
  keys = "2 down enter down down right enter 3 up up right right enter 1 left left enter left"
  for key in keys.words() { tab.press(key) }

  expect appraisal(tab) == "Ready"
  reach_by_keys(tab, "Play it")
  wait_for_forest(tab)
  reach_by_keys(tab, square("B2"))
  tab.press("left")
  expect tab.is_visible("Every report is true!") and tab.address() == small_link
}

test "a forest can be made and played by touch alone" {
  set_time_limit(2m)
  (width, height) = each((390, 800), (800, 380))
  tab = open_on_phone("/", width: width, height: height)
  for control in ["Forests", "Make a forest", "4 × 4", "Witness"] { tab.tap(control) }

  for control in [square("A2"), square("B4"), "Tree", square("D2"), "Pair"] { tab.tap(control) }

  tab.finger_down(square("B2"), 20.0, 20.0)
  tab.finger_move(square("A2"), 20.0, 20.0)
  tab.finger_up()
  expect appraisal(tab) == "Ready"
  tab.tap("Play it")
  wait_for_forest(tab)
  for control in [square("B2"), "Head west"] { tab.tap(control) }

  expect tab.is_visible("Every report is true!") and tab.address() == small_link
}

test "no run of clicks breaks the page" {
  set_time_limit(3m)
  open_tab(each("/", "/?forest=tale-8", "/?forest=draft")).run_random_steps(120)
}
