// A walk is one puzzle that can be played. Its id goes in the address, and names its saved game.
import time
import ../rules/forest { Forest, Side }
import ../rules/sight
import ../solver/deduce
import ../solver/grow { Recipe }
import ./tale { Chapter, chapters }

pub table Wood | title: Str | side: Side | pairs: Size | witnesses: Size | trees: Size {
  glade        | "Glade"    | 5          | 3           | 5               | 3
  grove        | "Grove"    | 6          | 4           | 7               | 4
  thicket      | "Thicket"  | 7          | 5           | 10              | 6
  wildwood     | "Wildwood" | 8          | 7           | 14              | 8
}

fn Wood.recipe(self) -> Recipe {
  Recipe { side: @side, pairs: @pairs, witnesses: @witnesses, trees: @trees, polish: 120 }
}

pub const chapter_count = chapters.size
pub const seed_count = 100_000

pub type ChapterNumber = Int where 1 <= it <= chapter_count
pub type Seed = Int where 0 <= it < seed_count
pub type Walk = tale(ChapterNumber) | daily(time.Date) | wild(Wood, Seed)

pub fn Walk.id(self) -> Text {
  match self {
    :tale(number) => "tale-{number}"
    :daily(date) => "day-{date}"
    :wild(wood, seed) => "{wood.name}-{seed}"
  }
}

pub fn Walk.from_id(id: Str) -> Walk? {
  (kind, some(rest)) = id.cut('-') else return none
  match kind {
    "tale" => :tale(try ChapterNumber.of(try rest.to_int()))
    "day" => :daily(try time.Date.parse(rest))
    else => :wild(try Wood.from_name(kind), try Seed.of(try rest.to_int()))
  }
}

// A link opens the puzzle that it was made for, and so no two puzzles share a save or a seal.
pub proof fn an_id_reads_back(walk: Walk) { claim Walk.from_id(walk.id()) == walk }

pub fn Walk.chapter(self) -> Chapter? {
  if self is :tale(number) { chapters[number - 1] } else { none }
}

pub fn Walk.next_chapter(self) -> Walk? {
  :tale(number) = self else return none
  :tale(try ChapterNumber.of(number + 1))
}

pub fn Walk.forest(self) -> Forest {
  // A test says the same of each chapter.
  claim self is :tale(_) or (sight.has_one_solution(result) and deduce.needs_no_guess(result))

  match self {
    :tale(number) => chapters[number - 1].forest
    :daily(date) => grow.grow(Wood.thicket.recipe(), seed_count + date.day_number())
    :wild(wood, seed) => grow.grow(wood.recipe(), seed)
  }
}

// A forest can take seconds to grow, so it's kept together with the walk that it belongs to.
pub type Puzzle { pub readonly walk: Walk, pub readonly forest: Forest }
  claim @forest == @walk.forest()

pub fn Puzzle.new(walk: Walk) -> Puzzle {
  claim result.walk == walk

  Puzzle { walk, forest: walk.forest() }
}
