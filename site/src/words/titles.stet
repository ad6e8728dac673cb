// What kind of forest a walk is, and what it's called.
import locale
import ../puzzles/tale { chapters }
import ../puzzles/walk { Walk, chapter_count }

pub fn kind_of(walk: Walk) -> Text {
  match walk {
    :tale(number) => "Chapter {number} of {chapter_count}"
    :daily(_) => "The daily forest"
    :wild(_, _) => "A wild forest"
    :made(_) => "A made forest"
  }
}

pub fn title_of(walk: Walk) -> Text {
  match walk {
    :tale(number) => chapters[number - 1].title
    :daily(date) => locale.date(date)
    :wild(wood, seed) => "{wood.title} {seed}"
    :made(design) => design.name else "{design.side} × {design.side}"
  }
}
