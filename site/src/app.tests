import test_tabs { css, open_tab }
import ./player { square }

with test_tabs

test "the first chapter's forest is drawn" {
  tab = open_tab("/")
  expect tab.texts(css(".letters span")) == ["A", "B", "C", "D"]
  expect tab.count(css(".field .leafy")) == 4
  expect tab.texts(css(".field .report.fled")) == ["1"]
  expect tab.attribute(css(".field .witness"), "transform") == "translate(0 100)"
}

test "the largest forest fits a phone, even with arrows at its edge" {
  tab = open_tab("/?forest=tale-15")
  tab.resize(each(340, 390), 720)
  tab.click(square("H3"))
  expect not tab.overflows_horizontally(css("html"))
  tab.click("Head east")
  expect tab.is_visible("1 of 7 pairs")
}

test "no run of clicks breaks the page" {
  set_time_limit(3m)
  open_tab(each("/", "/?forest=tale-8")).run_random_steps(120)
}
