// What a maker calls their forest.
import unicode

// Characters are code points, whose count doesn't change with the version of Unicode. So a link
// that opens today always will.
pub const longest_name = 40

pub type Name = Text where 1 <= it.char_count() <= longest_name and trimmed(it) == it

fn trimmed(text: Str) -> Str { unicode.trim_where(text, c => c.is_space()) }

// What a field holds, parted at the end of what was just typed or pasted.
pub data Entry { before: Text, after: Text }

// `following` is what came after the place where the typing began. An input method may have
// rewritten the start of that too, if it took up a word that was already there.
pub fn Entry.of(text: Str, following: Str) -> Entry {
  var after = following
  while not text.ends_with(after) { after = after[after.first_chars(1).size..] }

  Entry { before: text[..text.size - after.size], after }
}

pub fn Entry.text(self) -> Text { @before + @after }

// Any excess is taken from what was just typed or pasted.
pub fn Entry.fitted(self) -> Entry {
  after = shortened(@after, longest_name)
  room = longest_name - unicode.split_suffix_where(after, c => c.is_space()).0.char_count()
  Entry { before: shortened(@before, room), after }
}

// Spaces at the start don't count.
fn shortened(text: Str, count: Int) -> Text {
  (spaces, rest) = unicode.split_prefix_where(text, c => c.is_space())
  "{spaces}{rest.first_chars(count)}"
}

// The name that the field gives, once it's been fitted.
pub fn Entry.name(self) -> Name? {
  text = Text(trimmed(@fitted().text()))
  if text.is_empty() { return none }
  Name.of(text) else panic("a fitted entry isn't a name")
}
