import ./sample_drafts { scattered, small }

const small_save = `{"side":4,"trees":[{"x":3,"y":1}],"witnesses":[{"x":0,"y":1},{"x":1,"y":3}],`
  + `"pairs":[{"fox":{"x":1,"y":1},"heading":"west"}]}`

expect json.encode(SavedDraft.of(small())) == small_save

test "a draft comes back from its save" (side: DraftSide, seed: u32) {
  draft = scattered(side, seed)
  expect SavedDraft.read(json.encode(SavedDraft.of(draft)))?.draft() == draft
}

test "a name comes back from the save, with its draft" (name: Name) {
  saved = SavedDraft.read(json.encode(SavedDraft.of(small(), name: name)))
  expect saved?.name == name and saved?.draft() == small()
}

test "a save that's damaged or breaks a rule can't be read" {
  (right, wrong) = each(
    (`"side":4`, `"side":9`),
    (`"trees"`, `"tress"`),
    (`"west"`, `"up"`),
    (`"west"`, `"east"`),
    (`{"x":3,"y":1}`, `{"x":4,"y":1}`),
    (`{"x":3,"y":1}`, `{"x":0,"y":1}`),
    (`{"x":1,"y":1}`, `{"x":9223372036854775807,"y":1}`),
    (`}]}`, `}]`),
    (`}]}`, `}],"name":7}`),
    (`}]}`, `}],"name":"` + "W".repeat(41) + `"}`),
  )
  expect SavedDraft.read(small_save.replace(right, wrong)) is none
}
