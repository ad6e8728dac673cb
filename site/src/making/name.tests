const full = "Abcdefghij".repeat(4)

fn name_from(text: Str) -> Name? { Entry { before: text, after: "" }.name() }

expect name_from("") is none and name_from(" \u{3000}\u{a0} ") is none
expect name_from("  Hare's  Alarm \u{3000}") == "Hare's  Alarm"
expect name_from("  {full}  ") == full and name_from("{full}k") == full
expect name_from("🦊".repeat(41)) == "🦊".repeat(40)

test "a full field takes nothing more, wherever the caret is" {
  at = each(0..=40)
  kept = Entry { before: full[..at], after: full[at..] }
  expect Entry { ..kept, before: kept.before + each("k", "🦊", "a long paste") }.fitted() == kept
}

test "a paste is cut to the room that's left" {
  entry = Entry { before: "The " + "狐".repeat(50), after: " at dusk  " }
  expect entry.fitted() == Entry { before: "The " + "狐".repeat(28), after: " at dusk  " }
}

expect Entry.of("The きつね den", " den") == Entry { before: "The きつね", after: " den" }

// The word that the caret was in has been rewritten, and “つ” and “ヤ” end in the same byte.
expect Entry.of("The ヤ den", "きつ den") == Entry { before: "The ヤ", after: " den" }

type Key = space | wide_space | letter | emoji

fn typed(runs: [(Key, u8)]) -> Text {
  runs.map(((key, count)) => [" ", "\u{3000}", "a", "🦊"][Int(key)].repeat(count % 24)).join("")
}

test "an entry that fits is its own name" (before: List<(Key, u8)>, after: List<(Key, u8)>) {
  entry = Entry { before: typed(before), after: typed(after) }
  whole = Text(unicode.trim(entry.text()))
  name = entry.name() else ""
  expect if whole.char_count() <= 40 { name == whole } else { 1 <= name.char_count() <= 40 }
}

test "a name is the same when it's typed again" (name: Name) { expect name_from(name) == name }
