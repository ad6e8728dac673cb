// What the page does with a save that has been damaged.
import json
import random
import test_tabs { BrowserTab, css, open_tab }
import ../making/sample_drafts { small }
import ../player {
  choose, contents, holds, make_by_hand, marked, pairs_drawn, place, put, small_link, square,
  wait_for_forest,
}
import ../puzzles/sample_saves { boards, mangle, sealed, save_with }

with test_tabs

const notice =
  "Something in your saved progress couldn't be read. Whatever could be read is still here."

const nothing_kept = "Your saved progress couldn't be read, and nothing could be kept."

// Solves chapters 1 and 2, begins chapter 7, and returns the text that's saved.
fn play_three_chapters(tab: BrowserTab) -> Text {
  for (chapter, fox, heading) in [(1, "B2", "west"), (2, "B1", "north"), (7, "B2", "east")] {
    tab.visit("/?forest=tale-{chapter}")
    place(tab, fox, heading)
  }

  tab.stored(:local, "progress") else panic("nothing was saved")
}

fn seals(tab: BrowserTab) -> List<Text> {
  tab.click("Forests")
  titles = tab.texts(css(".choice:has(.seal) span"))
  expect tab.is_visible("{titles.size} of 15 solved")
  tab.click("Close")
  titles
}

fn expect_only_chapter_2_lost(tab: BrowserTab) {
  expect seals(tab) == ["1. The Boast", "2. Passing By"]
  tab.visit("/?forest=tale-1")
  expect holds(tab, "B2") == "fox heading west"
  tab.visit("/?forest=tale-7")
  expect holds(tab, "B2") == "fox heading east"
  tab.visit("/?forest=tale-2")
  expect pairs_drawn(tab) == 0
}

test "a heading that can't be read costs just that chapter's board" {
  tab = open_tab("/")
  damaged = play_three_chapters(tab).replace("north", "up")
  tab.store(:local, "progress", damaged, is_heard: false)
  tab.reload()
  expect_only_chapter_2_lost(tab)
  expect tab.is_visible(notice)

  tab.visit("/?forest=tale-4")
  place(tab, "B2", "south")
  tab.reload()
  expect holds(tab, "B2") == "fox heading south" and not tab.is_visible(notice)
  expect_only_chapter_2_lost(tab)
  expect tab.stored(:local, "progress.unread") == damaged
}

test "a save that's cut off halfway starts afresh, and is kept aside" {
  tab = open_tab("/")
  expect not tab.is_visible(notice)
  whole = play_three_chapters(tab)
  damaged = whole[..whole.size / 2]
  tab.store(:local, "progress", damaged, is_heard: false)
  tab.visit("/?forest=tale-1")
  expect tab.is_visible(nothing_kept) and seals(tab) == [] and pairs_drawn(tab) == 0
  place(tab, "C3", "east")
  expect tab.stored(:local, "progress.unread") == damaged
}

test "whatever befalls one board, the next move saves every seal and every other board" {
  set_time_limit(3m)
  tab = open_tab("/?forest=tale-4")
  var rng = random.new(1)
  for round in 0..45 {
    (victim, board) = boards[round % boards.size]
    tab.store(:local, "progress.unread", none)
    damaged = save_with(victim, mangle(board, edit rng))

    // The page may find the damage as it loads, hear of it, or come on it as it saves.
    way = rng.below(3)
    tab.store(:local, "progress", damaged, is_heard: way == 0)
    if way == 1 { tab.reload() }

    // A board that changes unheard drops the first move, and this one was emptied.
    tab.press_in(square("A1"), "x")
    tab.press_in(square("B1"), "x")
    saved = json.parse(tab.stored(:local, "progress") else panic("nothing was saved"))
    expect saved.at("sheets").at("tale-4").has_value()
    expect saved.at("solved").decode<List<Text>>() == sealed
    for (id, text) in boards {
      expect id == victim or saved.at("sheets").at(id).json() == text
    }

    // Some damage leaves a board that can still be read.
    if not saved.at("sheets").at(victim).has_value() {
      expect tab.is_visible(notice) and tab.stored(:local, "progress.unread") == damaged
    }
  }
}

test "what's left of a damaged save lasts through moves that can't be saved" {
  tab = open_tab("/?forest=tale-4")
  damaged = save_with("tale-2", "7")
  tab.store(:local, "progress", damaged)
  tab.set_storage_full(true)
  tab.press_in(square("A1"), "x")
  expect tab.stored(:local, "progress") == damaged
  tab.set_storage_full(false)
  tab.press_in(square("B1"), "x")
  tab.reload()
  expect holds(tab, "A1") == "marked no fox" and holds(tab, "B1") == "marked no fox"
  expect seals(tab) == ["1. The Boast", "2. Passing By"]
  expect tab.stored(:local, "progress.unread") == damaged
}

test "a damaged save that's erased doesn't come back" {
  tab = open_tab("/?forest=tale-4")
  tab.store(:local, "progress", save_with("tale-2", "7"))
  tab.store(:local, "progress", none, is_heard: each(true, false))
  tab.press_in(square("A1"), "x")
  expect seals(tab) == []
}

// Solves chapter 1, notes A1 in chapter 4, and reloads with that save damaged.
fn reload_damaged(damage: fn(Str) -> Text) -> BrowserTab {
  tab = open_tab("/")
  place(tab, "B2", "west")
  tab.visit("/?forest=tale-4")
  tab.press_in(square("A1"), "x")
  whole = tab.stored(:local, "progress") else panic("nothing was saved")
  tab.store(:local, "progress", damage(whole), is_heard: false)
  tab.reload()
  tab
}

test "a stray quote or bracket is reported, and costs neither the seal nor the note" {
  set_time_limit(2m)
  (right, wrong) = each(
    (`"tale-4"}`, `"tale-4"}}`),
    ("solved", `sol"ved`),
    ("solved", "sol]ved"),
    ("last_played", `last_"played`),
    ("sheets", "she]ets"),
    ("tale-", "tale]-"),
  )
  tab = reload_damaged(whole => whole.replace(right, wrong))
  expect tab.is_visible(notice) and holds(tab, "A1") == "marked no fox"
  expect seals(tab) == ["1. The Boast"]
}

test "a misspelled name costs just what's under it" {
  (right, wrong) = each(("sheets", "shoots"), ("solved", "salved"))
  tab = reload_damaged(whole => whole.replace(right, wrong))
  damaged = tab.stored(:local, "progress") else panic("nothing was saved")
  expect damaged.contains(wrong) and tab.stored(:local, "progress.unread") == damaged
  expect tab.is_visible(notice)
  notes = marked(tab)
  tab.visit("/?forest=tale-1")
  if right == "sheets" {
    expect notes == [] and pairs_drawn(tab) == 0 and seals(tab) == ["1. The Boast"]
  } else {
    expect notes == ["A1"] and holds(tab, "B2") == "fox heading west" and seals(tab) == []
  }
}

test "where nothing could be kept, the page says so" {
  way = each(0..3)
  tab = reload_damaged(
    whole => [Text(whole[..20]), Text("7"), Text(`{"sheets":{"tale-4":7}}`)][way]
  )
  expect tab.is_visible(nothing_kept) and not tab.is_visible(notice)
  expect holds(tab, "A1") == "grass" and seals(tab) == []
}

test "a tab that was open when all of the save was spoiled still has it, and puts it back" {
  tab = open_tab("/")
  place(tab, "B2", "west")
  tab.visit("/?forest=tale-4")
  tab.store(:local, "progress", "oops", is_heard: each(true, false))
  tab.press_in(square("A1"), "x")
  expect tab.is_visible(notice) and not tab.is_visible(nothing_kept)
  tab.reload()
  expect holds(tab, "A1") == "marked no fox" and seals(tab) == ["1. The Boast"]
}

test "a damaged draft starts empty and says so, and costs no note or seal" {
  draft_notice = "Something in your saved draft couldn't be read, so it starts empty."
  tab = make_by_hand(small())
  tab.visit(small_link)
  wait_for_forest(tab)
  tab.right_click(square("B1"))
  place(tab, "B2", "west")
  progress = tab.stored(:local, "progress")
  damaged = (tab.stored(:local, "draft") else panic("nothing was saved")).replace("west", "up")

  // The page may find the damage as it loads, hear of it, or come on it as the draft is opened.
  way = each(0..3)
  tab.store(:local, "draft", damaged, is_heard: way == 0)
  if way == 1 { tab.reload() }
  choose(tab, "Make a forest")
  expect tab.count(css(".square")) == 25 and contents(tab) == [] and tab.is_visible(draft_notice)
  put(tab, "Tree", "A1")
  expect tab.stored(:local, "draft.unread") == damaged
  tab.reload()
  expect contents(tab) == ["A1 tree"] and not tab.is_visible(draft_notice)
  expect tab.stored(:local, "progress") == progress
}
