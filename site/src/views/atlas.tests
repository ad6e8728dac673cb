import test_tabs { css, open_tab }
import ../player { place }

with test_tabs

test "a solved chapter keeps its seal, even if it's cleared" {
  tab = open_tab("/?forest=tale-2")
  place(tab, "B1", "north")
  expect tab.is_visible("Nobody ran, but the fox takes the credit anyway.")
  tab.click("Clear")
  tab.click("Forests")
  expect tab.is_visible("1 of 15 solved")
  expect tab.texts(css(".choice:has(.seal) span")) == ["2. Passing By"]
}

test "choosing a forest opens it, and Back returns" {
  (choice, heading, tally) = each(
    ("9. An Audience", "Chapter 9 of 15", "0 of 3 pairs"),
    ("Today's", "The daily forest", "0 of 5 pairs"),
    ("Wildwood", "A wild forest", "0 of 7 pairs"),
  )
  tab = open_tab("/")
  tab.click("Forests")
  tab.click(css(".choice > *", text: choice))
  expect tab.is_visible(heading) and tab.is_visible(tally) and tab.count(css("dialog")) == 0
  tab.back()
  expect tab.is_visible("The Boast")
}
