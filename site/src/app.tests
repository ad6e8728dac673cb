import test_tabs { css, open_tab }

with test_tabs

test "the first chapter's forest is drawn" {
  tab = open_tab("/")
  expect tab.texts(css(".letters span")) == ["A", "B", "C", "D"]
  expect tab.count(css(".field .leafy")) == 4
  expect tab.texts(css(".field .report.fled")) == ["1"]
  expect tab.attribute(css(".field .witness"), "transform") == "translate(0 100)"
}
