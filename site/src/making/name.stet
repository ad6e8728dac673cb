// What a maker calls their forest.
import unicode

// Characters are code points, whose count doesn't change with the version of Unicode. So a link
// that opens today always will.
pub const longest_name = 40

pub type Name = Text where 1 <= it.char_count() <= longest_name and trimmed(it) == it

fn trimmed(text: Str) -> Str { unicode.trim_where(text, c => c.is_space()) }

// What a field holds, on either side of its caret.
pub data Entry { before: Text, after: Text }

pub fn Entry.text(self) -> Text { @before + @after }

// What was just typed or pasted ends at the caret, so that's where any excess is taken from.
pub fn Entry.fitted(self) -> Entry {
  after = shortened(@after, longest_name)
  room = longest_name - unicode.split_suffix_where(after, c => c.is_space()).0.char_count()
  Entry { before: shortened(@before, room), after }
}

// Spaces at the start don't count.
fn shortened(text: Str, count: Int) -> Text {
  (spaces, rest) = unicode.split_prefix_where(text, c => c.is_space())
  "{spaces}{rest.first_chars(count)}"
}

// The name that the field gives, once it's been fitted.
pub fn Entry.name(self) -> Name? {
  text = Text(trimmed(@fitted().text()))
  if text.is_empty() { return none }
  Name.of(text) else panic("a fitted entry isn't a name")
}
