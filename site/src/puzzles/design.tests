import ../making/drafts { like_chapter_7, scattered, small }

// These are pinned, since people have shared links like them.
expect Design.of(small()).text() == "4-1-ggggaggtggggg1gg"
expect Design.of(like_chapter_7()).text() == "5-3-tgtggggg0g1gggbg2gggtgagg"

expect Design.parse("4-7-01234abcdtgggggg")?.forest()
  == Forest.from_map(7, "0 1 2 3\n4 1! 2! 3!\n4! # . .\n. . . .")

test "a design reads back, unless it's cut short" (side: DraftSide, seed: u32) {
  draft = scattered(side, seed)
  text = Design.of(draft).text()
  expect Design.parse(text)?.forest() == draft.board.forest
  for size in 0..text.size { expect Design.parse(text[..size]) is none }
}

test "a design that no draft could have is refused" {
  text = each(
    "4-0-gggggggggggggggg",
    "4-8-gggggggggggggggg",
    "3-1-ggggggggg",
    "9-1-{"g".repeat(81)}",
    "4-1-ggggaggtggggg1ggg",
    "4-1-gggg5ggtggggg1gg",
    "4-1-ggggAggtggggg1gg",
    "4-1-ggggaggtggggg1é",
  )
  expect Design.parse(text) is none
}
