// What a maker calls their forest.
import unicode

// Characters are code points, whose count doesn't change with the version of Unicode. So a link
// that opens today always will.
pub const longest_name = 40

pub type Name = Text where 1 <= it.char_count() <= longest_name and unicode.trim(it) == it
