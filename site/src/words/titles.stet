// What kind of forest a walk is, and what it's called.
import locale
import ../puzzles/tale { chapters }
import ../puzzles/walk { Walk, chapter_count }

pub fn names_of(walk: Walk) -> (Text, Text) {
  match walk {
    :tale(number) => ("Chapter {number} of {chapter_count}", chapters[number - 1].title)
    :daily(date) => ("The daily forest", locale.date(date))
    :wild(wood, seed) => ("A wild forest", "{wood.title} {seed}")
    :made(design) => ("A made forest", design.name else "{design.side} × {design.side}")
  }
}
