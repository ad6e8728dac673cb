import ../making/sample_drafts { like_chapter_7, scattered, small }

// These are pinned, since people have shared links like them.
expect Design.of(small()).text() == "4-1-ggggaggtggggg1gg"
expect Design.of(like_chapter_7()).text() == "5-3-tgtggggg0g1gggbg2gggtgagg"

expect Design.parse("4-7-01234abcdtgggggg")?.forest()
  == Forest.from_map(7, "0 1 2 3\n4 1! 2! 3!\n4! # . .\n. . . .")

test "a design reads back, unless it's cut short" (side: DraftSide, seed: u32) {
  draft = scattered(side, seed)
  text = Design.of(draft).text()
  expect Design.parse(text)?.forest() == draft.board.forest
  for size in 0..text.size { expect Design.parse(text[..size]) is none }
}

test "a design that no draft could have is refused" {
  text = each(
    "4-0-gggggggggggggggg",
    "4-8-gggggggggggggggg",
    "3-1-ggggggggg",
    "9-1-{"g".repeat(81)}",
    "4-1-ggggaggtggggg1ggg",
    "4-1-gggg5ggtggggg1gg",
    "4-1-ggggAggtggggg1gg",
    "4-1-ggggaggtggggg1é",
  )
  expect Design.parse(text) is none
}

expect Design.of(small(), name: "Dusk").text() == "4-1-n4475736b-ggggaggtggggg1gg"
expect Design.of(small(), name: "狐 🦊").text() == "4-1-ne78b9020f09fa68a-ggggaggtggggg1gg"

fn expect_only_the_whole_reads_back(draft: Draft, name: Name) {
  text = Design.of(draft, name: name).text()
  design = Design.parse(text) else panic("it was refused")
  expect design.name == name and design.forest() == draft.board.forest
  for size in 0..text.size { expect Design.parse(text[..size]) is none }
}

test "any name reads back, unless it's cut short" (side: DraftSide, seed: u32, name: Name) {
  expect_only_the_whole_reads_back(scattered(side, seed), name)
}

test "the longest names read back, and so do those that look like a part of a link" {
  // The hex of eight As has a square's letter for each of the sixteen.
  text = each("W".repeat(40), "🦊".repeat(40), "made-5-3", "AAAAAAAA", "n", "a  b", "\"]\}")
  expect_only_the_whole_reads_back(small(), Name.of(text) else panic("that isn't a name"))
}

test "a name that's too long or can't be read is refused" {
  hex = each(
    "57".repeat(41),
    "f09fa68a".repeat(41),
    "",
    "20",
    "2057",
    "57e38080",
    "5",
    "5g",
    "e78b",
  )
  expect Design.parse("4-1-n{hex}-ggggaggtggggg1gg") is none
}
