// What the page tests do and read, in a player's terms.
import codec
import json
import test_tabs { BrowserTab, becomes_true, css, open_blank_tab, open_tab }
import ./making/draft { Draft, Fixture }
import ./making/sample_drafts { small }
import ./making/saved { SavedDraft }
import ./rules/grid { Cell }

pub fn square(name: Str) -> Text { css(".square[aria-label^='{name},']") }

// What's on a square, such as "fox heading west".
pub fn holds(tab: BrowserTab, name: Str) -> Text {
  label = tab.attribute(square(name), "aria-label") else panic("a square has no label")
  label[4..]
}

pub fn place(tab: BrowserTab, fox: Str, heading: Str) {
  tab.click(square(fox))
  tab.click("Head {heading}")
}

pub fn wait_for_forest(tab: BrowserTab) {
  expect becomes_true(1s, () => tab.count(css(".square")) > 0)
}

pub fn pairs_drawn(tab: BrowserTab) -> Int { tab.count(css(".field .pair")) }

pub fn follow_hints_to_the_end(tab: BrowserTab) {
  while not tab.is_visible("Every report is true!") {
    for button in ["Hint", "Tell me", "Do it for me"] { tab.click(button) }
  }
}

// The links of the drafts `small` and `like_chapter_7`, in making/sample_drafts.tests.
pub const small_link = "/?forest=made-4-1-ggggaggtggggg1gg"
pub const chapter_7_link = "/?forest=made-5-3-tgtggggg0g1gggbg2gggtgagg"

// The first of them, under two names.
pub const dusk_link = "/?forest=made-4-1-n4475736b-ggggaggtggggg1gg"
pub const dawn_link = "/?forest=made-4-1-n4461776e-ggggaggtggggg1gg"

// A link that has no name, with this one put in.
pub fn named(link: Str, name: Str) -> Text {
  (front, some(squares)) = link.cut_last('-') else panic("that isn't a made forest's link")
  "{front}-n{codec.hex(name)}-{squares}"
}

pub fn heading(tab: BrowserTab) -> List<Text> {
  wait_for_forest(tab)
  tab.texts(css(".title p, .title h2"))
}

// Opens one of the entries in Forests.
pub fn choose(tab: BrowserTab, entry: Str) {
  tab.click("Forests")
  tab.click(css(".choice > *", text: entry))
}

// The words of each entry under “Unfinished”.
pub fn unfinished(tab: BrowserTab) -> List<Text> {
  tab.click("Forests")
  entries = tab.texts(css(".unfinished .choice"))
  expect tab.is_visible("Unfinished") == not entries.is_empty()
  tab.click("Close")
  entries
}

pub const draft_link = "/?forest=draft"

// Presses each of these squares with a tool. Their names have spaces between.
pub fn put(tab: BrowserTab, tool: Str, names: Str) {
  tab.click(tool)
  for name in names.words() { tab.click(square(name)) }
}

// Each pair is written as in "B2:west".
pub fn put_pairs(tab: BrowserTab, pairs: Str) {
  tab.click("Pair")
  for pair in pairs.words() { place(tab, pair[..2], pair[3..]) }
}

// Every square that isn't empty, without the kinds of the witnesses.
pub fn contents(tab: BrowserTab) -> List<Text> {
  side = tab.count(css(".letters span"))
  names = List.filled_by(side * side, i => Cell(i % side, i / side).name())
  names.filter_map(name => {
    (what, account) = holds(tab, name).cut_text(" that ")
    if what == "grass" { none } else { "{name} {account else what}" }
  })
}

// The squares that have a No fox note, or in the draft a tree.
pub fn marked(tab: BrowserTab) -> List<Text> {
  mark = if tab.address() == draft_link { ", tree]" } else { ", marked no fox]" }
  tab.screen().lines().filter(line => line.ends_with(mark)).map(line => Text(line[1..3]))
}

// Waits until the draft has been checked.
pub fn appraisal(tab: BrowserTab) -> Text {
  expect becomes_true(1s, () => not tab.is_visible("Checking…"))
  tab.texts(css(".appraisal h3")).join("")
}

// Opens the page with this draft saved.
pub fn open_draft(draft: Draft) -> BrowserTab {
  tab = open_tab("/")
  tab.store(:local, "draft", json.encode(SavedDraft.of(draft)))
  tab.visit(draft_link)
  tab
}

pub fn open_ready_draft() -> BrowserTab {
  tab = open_draft(small())
  expect appraisal(tab) == "Ready"
  tab
}

// Builds this draft with the page's own tools, so each part of it is a step for Undo.
pub fn make_by_hand(draft: Draft) -> BrowserTab {
  tab = open_tab(draft_link)
  tab.click("{draft.side()} × {draft.side()}")
  for (tool, fixture) in [("Witness", Fixture.witness), ("Tree", Fixture.tree)] {
    cells = draft.board.forest.cells().filter(cell => draft.fixture(cell) == fixture)
    put(tab, tool, cells.map(cell => cell.name()).join(" "))
  }

  tab.click("Pair")
  for pair in draft.board.pairs { place(tab, pair.fox.name(), pair.heading.name) }

  tab
}

// Copies a Ready draft's link, and returns it without the site's name.
pub fn copy_link(tab: BrowserTab) -> Text {
  expect tab.is_visible("Ready") and tab.is_visible("Play it")
  tab.click("Copy link")
  copied = tab.copied() else panic("nothing was copied")
  expect copied.starts_with("http") and tab.texts(css(".link")) == [copied]
  (_, query) = copied.cut_text("/?")
  "/?{query else panic("that isn't a link")}"
}

pub fn offers_link(tab: BrowserTab) -> Bool {
  tab.is_visible("Play it") or tab.is_visible("Copy link") or tab.count(css(".link")) > 0
}

pub fn open_on_phone(address: Str, width: Int = 390, height: Int = 800) -> BrowserTab {
  tab = open_blank_tab()
  tab.add_touch_screen()
  tab.resize(width, height)
  tab.visit(address)
  tab
}

pub fn is_in_window(tab: BrowserTab, target: Str, width: Int, height: Int) -> Bool {
  tab.bounding_boxes(target).all(box => {
    box.x >= 0.0
      and box.y >= 0.0
      and box.x + box.width <= F64(width)
      and box.y + box.height <= F64(height)
  })
}

// Presses Tab until it gets to this control, and then Enter.
pub fn reach_by_keys(tab: BrowserTab, target: Str) {
  for _ in 0..40 {
    if not tab.is_focused(target) { tab.press("tab") }
  }

  expect tab.is_focused(target)
  tab.press("enter")
}
