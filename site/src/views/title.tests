// How a forest's name fits a phone.
import random
import test_tabs { BrowserTab, becomes_true, css }
import ../player {
  draft_link, heading, is_in_window, named, open_on_phone, put, put_pairs, reach_by_keys,
  small_link, wait_for_forest,
}

with test_tabs

const link = "/?forest=made-8-7-ggggggg10100gg0ggg1ggggggg0ggg0gggg0gaggggbggggaa2g0ggggggggggga"

const names: List<Text> = [
  "Grandmother's Wednesday Morning Woods",
  "The fox who walked before the tiger",
  "W".repeat(40),
]

fn open_large_forest(address: Str) -> BrowserTab {
  tab = open_on_phone(address)
  wait_for_forest(tab)
  expect tab.count(css(".square")) == 64 and tab.count(css(".tools button")) == 3
  tab
}

// How far down the page the board and its tools reach.
fn depth(tab: BrowserTab) -> F64 {
  bottoms = tab.bounding_boxes(css(".square, .tools button")).map(box => box.y + box.height)
  bottoms.max() else panic("there's no board")
}

test "a long name leaves the board and its tools on a short phone" {
  set_time_limit(2m)
  tab = open_large_forest(named(link, names[each(0..names.size)]))
  for (width, height) in [(375, 548), (360, 560), (320, 568), (667, 331)] {
    tab.resize(width, height)
    expect depth(tab) <= F64(height) and not tab.overflows_horizontally(css("html"))
  }
}

fn shows_whole_name(tab: BrowserTab) -> Bool {
  tab.bounding_box(css("h2 bdi")).height <= tab.bounding_box(css("h2")).height + 2.0
}

const line_height = 28.0

test "on any screen, a name takes just the room that the board and its tools leave" {
  set_time_limit(5m)
  unnamed = open_large_forest(link)
  var rng = random.new(1), screens = List<(Int, Int)>()
  for _ in 0..12 {
    // Upright, these are the shortest screen that will do with no name, and a taller one.
    width = 280 + rng.below(200)
    unnamed.resize(width, 1000)
    least = depth(unnamed).ceil().to_int() else panic("the board has no end")
    screens.extend([(width, least), (width, least + rng.below(130))])
    screens.push((480 + rng.below(460), 200 + rng.below(200)))
  }

  tab = open_large_forest(named(link, each(names[0], names[2], "Dusk", "W\n".repeat(19) + "W")))
  for (width, height) in screens {
    tab.resize(width, height)
    spare = F64(height) - depth(tab)
    expect spare >= 0.0 and (shows_whole_name(tab) or spare < line_height + 1.0)
  }
}

test "a tall phone shows the whole name" {
  tab = open_large_forest(named(link, names[each(0..names.size)]))
  tab.resize(390, 800)
  expect shows_whole_name(tab)
  tab.resize(375, 548)
  expect not shows_whole_name(tab)
}

test "the longest name pushes nothing off a phone, in the draft, in play or in Forests" {
  set_time_limit(3m)
  (width, height) = each((390, 800), (800, 380))
  name = "W".repeat(40)
  tab = open_on_phone(draft_link, width: width, height: height)
  tab.click("8 × 8")
  put_pairs(tab, "A6:south B5:west B8:east E1:north E6:west F3:south H3:south")
  tab.click("Add witnesses")
  expect becomes_true(1s, () => tab.is_visible("Ready"))
  reach_by_keys(tab, "Name")
  tab.tap("Tree")
  tab.tap("Name")
  expect tab.is_focused("Name")
  tab.type("Name", name)
  expect tab.count(css(".square")) == 64 and tab.count(css(".tools button")) == 3
  expect is_in_window(tab, css(".square, .controls :is(button, input), .appraisal"), width, height)
  expect not tab.overflows_horizontally(css("html"))

  tab.tap("Play it")
  expect heading(tab) == ["A made forest", name, "0 of 7 pairs"]
  expect tab.count(css(".square")) == 64 and tab.count(css(".controls button")) == 7
  expect is_in_window(tab, css(".square, .controls button"), width, height)
  expect not tab.overflows_horizontally(css("html"))

  put(tab, "No fox", "A1")
  tab.tap("Forests")
  expect tab.texts(css(".unfinished :is(strong, span)")) == [name, "8 × 8, 7 pairs"]
  expect not tab.overflows_horizontally(css("html, dialog, .unfinished .choice"))
}

test "a small phone keeps its board and tools, even if a link's name is wide or has many lines" {
  set_time_limit(2m)
  (width, height) = each((320, 568), (568, 320))
  name = each("\u{fdfd}".repeat(40), "W\n".repeat(19) + "W")
  tab = open_on_phone(named(small_link, name), width: width, height: height)
  wait_for_forest(tab)
  expect is_in_window(tab, css(".square, .tools button"), width, height)
  expect not tab.overflows_horizontally(css("html"))
}
