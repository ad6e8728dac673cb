import test_tabs { BrowserTab, css, open_tab }
import ../player {
  dusk_link, heading, holds, marked, named, place, put, put_pairs, small_link, square, unfinished,
  wait_for_forest,
}
import ../puzzles/published { published }
import ../rules/sheet { Sheet }
import ../words/phrases { square_label }

with test_tabs

const refusal = "That link doesn't lead to a forest, so here's another."

fn heading_at(address: Str) -> List<Text> { heading(open_tab(address)) }

test "the address chooses the puzzle" {
  expect heading_at("/") == ["Chapter 1 of 15", "The Boast", "0 of 1 pair"]
  expect heading_at("/?forest=tale-8") == ["Chapter 8 of 15", "Three Kings", "0 of 3 pairs"]
  expect heading_at("/?forest=grove-12") == ["A wild forest", "Grove 12", "0 of 4 pairs"]
  expect heading_at("/?forest=day-2027-01-08")
    == ["The daily forest", "Jan 8, 2027", "0 of 5 pairs"]
}

test "a broken link leads to the tale, and says so" {
  tab = open_tab("/?forest=tale-99")
  expect tab.is_visible(refusal)
  expect tab.address() == "/?forest=tale-1"
}

test "the tally counts the pairs that are out" {
  tab = open_tab("/?forest=tale-8")
  place(tab, "B2", "east")
  expect tab.texts(css(".tally p")) == ["1 of 3 pairs"]
  expect tab.count(css(".tally .missing")) == 2
}

test "the browser grows the same forest from a seed as the other tests do" {
  (id, forest) = published[each(0..published.size)]
  tab = open_tab("/?forest={id}")
  wait_for_forest(tab)
  expect tab.count(css(".square")) == forest.cells().size
  for cell in forest.cells() {
    expect tab.attribute(square(cell.name()), "aria-label") == square_label(Sheet(forest), cell)
  }
}

test "a made forest's link opens it in a browser with nothing saved" {
  tab = open_tab(small_link)
  wait_for_forest(tab)
  expect tab.texts(css(".title p, .title h2")) == ["A made forest", "4 × 4", "0 of 1 pair"]
  expect holds(tab, "D2") == "tree" and tab.count(css(".field .witness")) == 2
  expect holds(tab, "A2").ends_with("saw 1 fox and ran")
  expect holds(tab, "B4").ends_with("saw 1 fox and stayed calm")
  place(tab, "B2", "west")
  expect tab.is_visible("Every report is true!")
}

fn expect_refused(tab: BrowserTab, link: Str, instead: Str) {
  tab.visit(link)
  wait_for_forest(tab)
  expect tab.is_visible(refusal)
  expect tab.address() == "/?forest={instead}"
}

test "a made forest's link is refused if it's cut short anywhere" {
  set_time_limit(2m)
  tab = open_tab("/")
  for size in "/?forest=".size..small_link.size {
    expect_refused(tab, small_link[..size], instead: "tale-1")
  }
}

test "a made forest's link is refused if it has two solutions, or none, or is too hard" {
  id = each("made-4-1-ggggaggtgggggggg", "made-4-1-gggg3ggtggggg1gg", "made-4-2-gtgtggatggggg00g")
  tab = open_tab("/?forest=tale-3")
  tab.right_click(square("A2"))
  expect_refused(tab, "/?forest={id}", instead: "tale-3")
  tab.store(:local, "progress", "\{\"last_played\":\"{id}\"\}")
  expect_refused(tab, "/", instead: "tale-1")
}

test "a link opens with all of a name of 40 characters, and is refused with one more" {
  longest = "Abcdefghij".repeat(4)
  expect heading_at(named(small_link, longest)) == ["A made forest", longest, "0 of 1 pair"]
  expect_refused(open_tab("/"), named(small_link, longest + "k"), instead: "tale-1")
}

test "a named link is refused if its name can't be read, or its forest isn't Ready" {
  id = each("made-4-1-nff-ggggaggtggggg1gg", "made-4-1-n4475736b-ggggaggtgggggggg")
  expect_refused(open_tab("/"), "/?forest={id}", instead: "tale-1")
}

test "another spelling of a link opens the same puzzle, with the same save" {
  tab = open_tab(dusk_link)
  wait_for_forest(tab)
  put(tab, "No fox", "B1")
  tab.visit("/?forest=made-04-01-n4475736B-ggggaggtggggg1gg")
  expect heading(tab) == ["A made forest", "Dusk", "0 of 1 pair"] and marked(tab) == ["B1"]
  expect not tab.is_visible(refusal)
  put(tab, "No fox", "C1")
  expect marked(tab) == ["B1", "C1"] and unfinished(tab) == ["Dusk 4 × 4, 1 pair"]
}

test "Another forest is of the same size after a wild one, and a Thicket after a made one" {
  (link, solution, wood, tally) = each(
    ("/?forest=glade-0", "E2:south D4:south B5:east", "Glade ", "0 of 3 pairs"),
    (small_link, "B2:west", "Thicket ", "0 of 5 pairs"),
  )
  tab = open_tab(link)
  wait_for_forest(tab)
  put_pairs(tab, solution)
  tab.click("Another forest")
  shown = heading(tab)
  expect shown[0] == "A wild forest" and shown[1].starts_with(wood) and shown[2] == tally
}
