import test_tabs { css, open_tab }
import ../player {
  chapter_7_link, choose, heading, holds, marked, named, place, small_link, square, unfinished,
  wait_for_forest,
}

with test_tabs

test "a solved chapter keeps its seal, even if it's cleared" {
  tab = open_tab("/?forest=tale-2")
  place(tab, "B1", "north")
  expect tab.is_visible("Nobody ran, but the fox takes the credit anyway.")
  tab.click("Clear")
  tab.click("Forests")
  expect tab.is_visible("1 of 15 solved")
  expect tab.texts(css(".choice:has(.seal) span")) == ["2. Passing By"]
}

test "choosing a forest opens it, and Back returns" {
  (choice, heading, tally) = each(
    ("9. An Audience", "Chapter 9 of 15", "0 of 3 pairs"),
    ("Today's", "The daily forest", "0 of 5 pairs"),
    ("Wildwood", "A wild forest", "0 of 7 pairs"),
  )
  tab = open_tab("/")
  choose(tab, choice)
  wait_for_forest(tab)
  expect tab.is_visible(heading) and tab.is_visible(tally) and tab.count(css("dialog")) == 0
  tab.back()
  expect tab.is_visible("The Boast")
}

test "unfinished forests are listed in order, until they're solved or cleared" {
  set_time_limit(5m)
  tab = open_tab("/")
  expect unfinished(tab) == []
  for id in ["wildwood-10", "day-2027-01-08", "glade-0", "day-2027-01-07"] {
    tab.visit("/?forest={id}")
    wait_for_forest(tab)
    name = ["A1", "B1", "C1", "D1", "E1"].first_where(it => holds(tab, it) == "grass")
    tab.right_click(square(name else panic("the top row has no grass")))
  }

  tab.visit("/?forest=wildwood-3")
  wait_for_forest(tab)
  place(tab, "A6", "south")
  tab.visit("/?forest=tale-7")
  place(tab, "B2", "east")
  tab.visit("/?forest=grove-12")
  wait_for_forest(tab)
  expect unfinished(tab) == ["Jan 8, 2027", "Jan 7, 2027", "Glade 0", "Wildwood 3", "Wildwood 10"]
  tab.click("Forests")
  tab.click("Wildwood 3")
  wait_for_forest(tab)
  expect holds(tab, "A6") == "fox heading south" and tab.is_visible("1 of 7 pairs")

  for move in ["B5 west", "B8 east", "E1 north", "E6 west", "F3 south", "H3 south"] {
    place(tab, move[..2], move[3..])
  }

  rest: List<Text> = ["Jan 8, 2027", "Jan 7, 2027", "Glade 0", "Wildwood 10"]
  expect unfinished(tab) == rest
  tab.click("Stop the walk")
  tab.click(square("A6"))
  expect tab.is_visible("6 of 7 pairs") and unfinished(tab) == rest

  tab.visit("/?forest=glade-0")
  wait_for_forest(tab)
  tab.click("Clear")
  expect unfinished(tab) == ["Jan 8, 2027", "Jan 7, 2027", "Wildwood 10"]
  tab.click("Undo")
  expect unfinished(tab) == rest
}

// To grow them would take far longer than a test may.
test "a hundred unfinished wildwoods are listed without being grown" {
  sheets = List.filled_by(100, i => "\"wildwood-{99 - i}\":" + `{"notes":[[{"x":0,"y":0},"fox"]]}`)
  tab = open_tab("/")
  tab.store(:local, "progress", `{"sheets":{` + sheets.join(",") + `}}`)
  expect unfinished(tab) == List.filled_by(100, i => "Wildwood {i}")
}

test "made forests are listed last with their maps, until they're solved" {
  set_time_limit(2m)
  tab = open_tab("/")
  for link in [chapter_7_link, small_link, "/?forest=glade-0"] {
    tab.visit(link)
    wait_for_forest(tab)
    tab.right_click(square("B1"))
  }

  expect unfinished(tab) == ["Glade 0", "4 × 4, 1 pair", "5 × 5, 3 pairs"]
  tab.click("Forests")
  expect tab.count(css(".unfinished .choice:nth-child(2) .thumbnail > *")) == 3
  expect tab.count(css(".unfinished .choice:nth-child(3) .thumbnail > *")) == 8
  tab.click("4 × 4, 1 pair")
  wait_for_forest(tab)
  expect holds(tab, "B1") == "marked no fox"
  place(tab, "B2", "west")
  expect unfinished(tab) == ["Glade 0", "5 × 5, 3 pairs"]
}

test "a named forest is listed by its name, and still has it when it's come back to" {
  tab = open_tab("/")
  for link in [named(chapter_7_link, "Three Cousins"), Text(small_link)] {
    tab.visit(link)
    wait_for_forest(tab)
    player.put(tab, "No fox", "B1")
  }

  tab.reload()
  tab.click("Forests")
  expect tab.texts(css(".unfinished :is(strong, span)"))
    == ["4 × 4, 1 pair", "Three Cousins", "5 × 5, 3 pairs"]
  expect tab.count(css(".unfinished .choice:nth-child(2) .thumbnail > *")) == 8
  tab.click(css(".choice > *", text: "Three Cousins"))
  expect heading(tab) == ["A made forest", "Three Cousins", "0 of 3 pairs"]
  expect holds(tab, "B1") == "marked no fox"
  player.put(tab, "No fox", "D1")
  tab.visit("/")
  expect heading(tab) == ["A made forest", "Three Cousins", "0 of 3 pairs"]
  expect ["B1", "D1"].all(name => holds(tab, name) == "marked no fox")
}

test "the same puzzle has one board and one entry, under any name or none" {
  tab = open_tab("/")
  for (link, name) in [
    (named(small_link, "Dusk"), "A1"),
    (Text(small_link), "B1"),
    (named(small_link, "Dawn"), "C1"),
  ] {
    tab.visit(link)
    wait_for_forest(tab)
    tab.right_click(square(name))
  }

  expect ["A1", "B1", "C1"].all(name => holds(tab, name) == "marked no fox")
  tab.visit(small_link)
  wait_for_forest(tab)
  tab.click("Forests")
  expect tab.texts(css(".unfinished [aria-current] :is(strong, span)")) == ["Dawn", "4 × 4, 1 pair"]
  tab.click("Close")
  tab.right_click(square("D1"))
  expect unfinished(tab) == ["4 × 4, 1 pair"]
}

test "a puzzle keeps its board and its seal when its name is mended" {
  set_time_limit(2m)
  (cousnis, cousins) =
    (named(chapter_7_link, "Three Cousnis"), named(chapter_7_link, "Three Cousins"))
  tab = open_tab(cousnis)
  wait_for_forest(tab)
  place(tab, "B2", "east")
  tab.visit(cousins)
  expect heading(tab) == ["A made forest", "Three Cousins", "1 of 3 pairs"]
  expect holds(tab, "B2") == "fox heading east"
    and unfinished(tab) == ["Three Cousnis 5 × 5, 3 pairs"]

  player.put(tab, "No fox", "B1")
  expect unfinished(tab) == ["Three Cousins 5 × 5, 3 pairs"]
  tab.visit("/")
  expect heading(tab) == ["A made forest", "Three Cousins", "1 of 3 pairs"]

  tab.visit(chapter_7_link)
  expect heading(tab) == ["A made forest", "5 × 5", "1 of 3 pairs"]
  expect holds(tab, "B2") == "fox heading east" and holds(tab, "B1") == "marked no fox"
  player.put_pairs(tab, "C3:south E4:north")
  for link in [cousnis, cousins] {
    tab.visit(link)
    wait_for_forest(tab)
    expect tab.is_visible("Every report is true!") and unfinished(tab) == []
  }
}

// The page once kept a board and a seal for each name, and this is what it wrote.
const save_with_four_names = `{"sheets":{`
  + `"made-5-3-n546872656520436f75736e6973-tgtggggg0g1gggbg2gggtgagg":`
  + `{"pairs":[{"fox":{"x":1,"y":1},"heading":"east"}],"notes":[]},`
  + `"made-5-3-n546872656520436f7573696e73-tgtggggg0g1gggbg2gggtgagg":`
  + `{"pairs":[],"notes":[[{"x":1,"y":0},"no_fox"],[{"x":3,"y":0},"no_fox"]]},`
  + `"made-4-1-n4475736b-ggggaggtggggg1gg":`
  + `{"pairs":[{"fox":{"x":1,"y":1},"heading":"west"}],"notes":[]},`
  + `"made-4-1-n4475736b21-ggggaggtggggg1gg":{"pairs":[],"notes":[[{"x":1,"y":0},"no_fox"]]}},`
  + `"solved":["made-4-1-n4475736b-ggggaggtggggg1gg"],`
  + `"last_played":"made-4-1-n4475736b21-ggggaggtggggg1gg"}`

test "a save with several names for a puzzle gives its fullest board, and any seal" {
  tab = open_tab("/")
  tab.store(:local, "progress", save_with_four_names, is_heard: false)
  tab.reload()
  expect unfinished(tab) == ["Three Cousnis 5 × 5, 3 pairs"]
    and not tab.screen().contains("couldn't be read")
  tab.visit(named(chapter_7_link, "Three Cousins"))
  expect heading(tab) == ["A made forest", "Three Cousins", "1 of 3 pairs"]
  expect ["B2", "B1", "D1"].map(it => holds(tab, it)) == ["fox heading east", "grass", "grass"]
  tab.visit(named(small_link, "Dusk!"))
  expect heading(tab) == ["A made forest", "Dusk!", "1 of 1 pair"]
  expect holds(tab, "B2") == "fox heading west" and tab.is_visible("Every report is true!")
  expect tab.stored(:local, "progress.unread") is none
}

const save_with_dusk_and_dawn = `{"sheets":{`
  + `"made-4-1-n4475736b-ggggaggtggggg1gg":`
  + `{"pairs":[],"notes":[[{"x":0,"y":0},"no_fox"],[{"x":1,"y":0},"no_fox"]]},`
  + `"made-4-1-n4461776e-ggggaggtggggg1gg":{"pairs":[],"notes":[[{"x":2,"y":0},"no_fox"]]}},`
  + `"solved":[],"last_played":"made-4-1-n4461776e-ggggaggtggggg1gg"}`

test "an older save opens under its last move's name, and is listed under its fullest board's" {
  tab = open_tab("/")
  tab.store(:local, "progress", save_with_dusk_and_dawn, is_heard: false)
  tab.visit("/")
  expect heading(tab) == ["A made forest", "Dawn", "0 of 1 pair"] and marked(tab) == ["A1", "B1"]
  expect not tab.screen().contains("couldn't be read")
  expect tab.stored(:local, "progress.unread") is none
  expect unfinished(tab) == ["Dusk 4 × 4, 1 pair"]
}
