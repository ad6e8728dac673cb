import test_tabs { BrowserTab, css, open_tab, wait }
import ../player { follow_hints_to_the_end }

with test_tabs

fn expect_speech_in_the_clear(tab: BrowserTab) {
  (speech, field) = (tab.bounding_box(css(".speech")), tab.bounding_box(css(".field")))
  creatures = tab.bounding_boxes(css(".walker"))
  expect not creatures[creatures.size - 2..].any(creature => creature.overlaps(speech))
  expect field.x <= speech.x and speech.x + speech.width <= field.x + field.width
  expect field.y <= speech.y and speech.y + speech.height <= field.y + field.height
  expect tab.bounding_box(css(".speech text")).width < tab.bounding_box(css(".speech rect")).width
}

test "the speech of a fox who heads south covers neither him nor his tiger, and nor does the tiger's" {
  set_time_limit(3m)
  tab = open_tab("/?forest=tale-15")
  tab.set_frame_rate(4)
  follow_hints_to_the_end(tab)
  wait(3s)
  expect tab.count(css(".marchers:has(+ :not(.marchers)) [data-facing=south]")) == 2
  expect boasts.has(tab.texts(css(".speech"))[0])
  expect_speech_in_the_clear(tab)
  wait(3.5s)
  expect marvels.has(tab.texts(css(".speech"))[0])
  expect_speech_in_the_clear(tab)
}

test "every speech is drawn clear of its pair, and inside the forest" {
  set_time_limit(3m)
  tab = open_tab("/?forest=tale-{each(1, 2, 3, 4, 7, 9)}")
  tab.set_frame_rate(4)
  follow_hints_to_the_end(tab)
  var heard = 0
  while tab.is_visible("Stop the walk") {
    if tab.count(css(".speech")) == 1 {
      expect_speech_in_the_clear(tab)
      heard += 1
    }

    wait(350ms)
  }

  expect heard >= 16
}
