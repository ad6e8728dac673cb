import test_tabs { css, open_tab }
import ../player { contents, holds, place, put_pairs, square, wait_for_forest }

with test_tabs

test "a hint asks, then answers, and then makes a move that can be undone" {
  tab = open_tab("/?forest=tale-3")
  tab.click("Hint")
  expect tab.texts(css(".hint h3")) == ["What could the hare at B4 have run from?"]
  expect tab.attribute(css(".subject"), "transform") == "translate(100 300)"
  expect tab.count(css(".suggested, .evidence")) == 0
  tab.click("Tell me")
  expect tab.count(css(".hint li")) == 3
  expect tab.attribute(css(".evidence"), "transform") == "translate(300 100)"
  expect tab.attribute(css(".suggested .south .fox"), "transform") == "translate(100 100)"
  tab.click("Do it for me")
  expect holds(tab, "B2") == "fox heading south"
  tab.click("Undo")
  expect holds(tab, "B2") == "grass"
}

test "a hint points out a wrong pair, and removes it" {
  tab = open_tab("/")
  place(tab, "C3", "east")
  tab.click("Hint")
  expect tab.is_visible("Something on the board is wrong.")
  tab.click("Tell me")
  tab.click("Do it for me")
  expect holds(tab, "C3") == "grass"
}

test "a move puts the hint away, and the next one starts with its question" {
  tab = open_tab("/")
  tab.click("Hint")
  tab.click("Hint")
  expect tab.is_visible("Do it for me")
  tab.right_click(square("B2"))
  expect not tab.is_visible("Do it for me")
  tab.click("Hint")
  expect tab.is_visible("Something on the board is wrong.")
}

test "a solved puzzle has no hint, even with a wrong note left on it" {
  tab = open_tab("/")
  tab.press_in(square("C1"), "f")
  place(tab, "B2", "west")
  tab.click("Stop the walk")
  tab.press("h")
  tab.press("h")
  expect tab.is_disabled("Hint") and tab.count(css(".subject, .evidence")) == 0
}

test "hints go on to the end after a right pair that another will hide" {
  set_time_limit(3m)
  (id, first, solution) = each(
    ("made-6-4-0gbggttbggggggg0gg0gtt10gg0tggg1gg0t", "E2:west", "D1:west C2:west E2:west B3:west"),
    (
      "made-6-7-g0gg1ggg1gggg0ggggg0ggcg2ggbggg0gg0a",
      "D2:south",
      "F1:north A2:west D2:south E3:south D4:south F4:south C5:south",
    ),
  )
  tab = open_tab("/?forest={id}")
  wait_for_forest(tab)
  put_pairs(tab, first)
  player.follow_hints_to_the_end(tab)
  foxes = contents(tab).filter(it => it.contains(" fox heading "))
  expect foxes.join(" ").replace(" fox heading ", ":") == solution
}
