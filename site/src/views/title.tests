// How a forest's name fits a phone.
import test_tabs { BrowserTab, css, open_blank_tab }
import ../player { named, wait_for_forest }

with test_tabs

const link = "/?forest=made-8-7-ggggggg10100gg0ggg1ggggggg0ggg0gggg0gaggggbggggaa2g0ggggggggggga"

const names: List<Text> = [
  "Grandmother's Wednesday Morning Woods",
  "The fox who walked before the tiger",
  "W".repeat(40),
]

fn open_on_phone(address: Str) -> BrowserTab {
  tab = open_blank_tab()
  tab.add_touch_screen()
  tab.visit(address)
  wait_for_forest(tab)
  expect tab.count(css(".square")) == 64 and tab.count(css(".tools button")) == 3
  tab
}

// How far down the page the board and its tools reach.
fn depth(tab: BrowserTab) -> F64 {
  bottoms = tab.bounding_boxes(css(".square, .tools button")).map(box => box.y + box.height)
  bottoms.max() else panic("there's no board")
}

test "a long name leaves the board and its tools on a short phone" {
  set_time_limit(2m)
  tab = open_on_phone(named(link, names[each(0..names.size)]))
  for (width, height) in [(375, 548), (360, 560), (320, 568), (667, 331)] {
    tab.resize(width, height)
    expect depth(tab) <= F64(height) and not tab.overflows_horizontally(css("html"))
  }
}
