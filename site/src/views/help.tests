import test_tabs { css, open_tab }
import ../rules/sight

expect examples.all(shown => sight.is_solved(shown.board))

test "the rules open and close" with test_tabs {
  tab = open_tab("/")
  tab.click("How to play")
  expect tab.texts(css("figure .report")) == ["1", "1", "0", "0"]
  expect tab.is_visible("Making a forest")
  expect tab.has_text(css(".making"), "give it a name of up to 40 characters")
  tab.press("escape")
  expect tab.count(css("figure")) == 0
}
