import test_tabs { BrowserTab, css, open_tab }
import ./player { square }

with test_tabs

test "the first chapter's forest is drawn" {
  tab = open_tab("/")
  expect tab.texts(css(".letters span")) == ["A", "B", "C", "D"]
  expect tab.count(css(".field .leafy")) == 4
  expect tab.texts(css(".field .report.fled")) == ["1"]
  expect tab.attribute(css(".field .witness"), "transform") == "translate(0 100)"
}

test "the largest forest fits a phone, even with arrows at its edge" {
  tab = open_tab("/?forest=tale-15")
  tab.resize(each(340, 390), 720)
  tab.click(square("H3"))
  expect not tab.overflows_horizontally(css("html"))
  tab.click("Head east")
  expect tab.is_visible("1 of 7 pairs")
}

fn is_in_window(tab: BrowserTab, target: Str, width: Int, height: Int) -> Bool {
  tab.bounding_boxes(target).all(box => {
    box.x >= 0.0
      and box.y >= 0.0
      and box.x + box.width <= F64(width)
      and box.y + box.height <= F64(height)
  })
}

test "a phone that's held sideways shows the whole board, its buttons, and all of a hint" {
  (width, height) = each((800, 380), (568, 320), (667, 375), (932, 430))
  tab = open_tab("/?forest=tale-15")
  tab.resize(width, height)
  expect tab.count(css(".square")) == 64 and tab.count(css(".controls button")) == 7
  expect is_in_window(tab, css(".clearing, .square, .controls button"), width, height)
  expect not tab.overflows_horizontally(css("html, .controls button"))
  for corner in ["A1", "H8"] {
    tab.click(square(corner))
    expect is_in_window(tab, css(".arrow"), width, height)
  }

  tab.click("Hint")
  tab.click("Tell me")
  expect tab.texts(css(".hint h3")) == ["A fox at D6, heading west, made the monkey at A6 run."]
  expect tab.has_text(css(".hint li:last-child"), "the monkey at A6")
  for part in [".hint h3", ".hint li:last-child", ".hint .primary"] {
    tab.scroll_by(css(".clearing"), 0.0, tab.bounding_box(css(part)).y - 100.0)
    expect is_in_window(tab, css("{part}, .clearing"), width, height)
  }
}

test "no run of clicks breaks the page" {
  set_time_limit(3m)
  open_tab(each("/", "/?forest=tale-8")).run_random_steps(120)
}
