// A walk is one puzzle that can be played. Its id goes in the address.
import time
import ../making/appraisal
import ../making/draft { Draft }
import ../making/name { Name }
import ../rules/forest { Forest, Side }
import ../rules/sight
import ../solver/deduce
import ../solver/grow { Recipe }
import ../solver/ready
import ./design { Design, a_design_reads_back }
import ./tale { Chapter, chapters }

pub table Wood | title: Str | side: Side | pairs: Size | witnesses: Size | trees: Size {
  glade        | "Glade"    | 5          | 3           | 5               | 3
  grove        | "Grove"    | 6          | 4           | 7               | 4
  thicket      | "Thicket"  | 7          | 5           | 10              | 6
  wildwood     | "Wildwood" | 8          | 7           | 14              | 8
}

fn Wood.recipe(self) -> Recipe {
  Recipe { side: @side, pairs: @pairs, witnesses: @witnesses, trees: @trees, polish: 120 }
}

pub const chapter_count = chapters.size
pub const seed_count = 100_000

pub type ChapterNumber = Int where 1 <= it <= chapter_count
pub type Seed = Int where 0 <= it < seed_count
pub type Walk = tale(ChapterNumber) | daily(time.Date) | wild(Wood, Seed) | made(Design)

// A walk's id has a made forest's name in it. It's what an address and a save are written in.
pub type WalkId = Text

// A puzzle's id leaves the name out, so it's the same for each walk through that puzzle.
pub type PuzzleId = distinct Text

pub fn Walk.id(self) -> WalkId {
  match self {
    :tale(number) => "tale-{number}"
    :daily(date) => "day-{date}"
    :wild(wood, seed) => "{wood.name}-{seed}"
    :made(design) => "made-{design.text()}"
  }
}

pub fn Walk.from_id(id: Str) -> Walk? {
  (kind, some(rest)) = id.cut('-') else return none
  match kind {
    "tale" => :tale(try ChapterNumber.of(try rest.to_int()))
    "day" => :daily(try time.Date.parse(rest))
    "made" => :made(try Design.parse(rest))
    else => :wild(try Wood.from_name(kind), try Seed.of(try rest.to_int()))
  }
}

// A link opens the puzzle that it was made for, under the name that it was given.
pub proof fn an_id_reads_back(walk: Walk) {
  claim Walk.from_id(walk.id()) == walk

  if walk is :made(design) { a_design_reads_back(design) }
}

// A made forest's name is no part of its puzzle.
fn Walk.unnamed(self) -> Walk {
  if self is :made(design) { :made(Design { ..design, name: none }) } else { self }
}

// The puzzle's board and its seal are kept under this.
pub fn Walk.puzzle_id(self) -> PuzzleId { PuzzleId(@unnamed().id()) }

pub spec fn Walk.is_same_puzzle(self, other: Walk) -> Bool {
  match (self, other) {
    (:made(mine), :made(theirs)) => mine.forest() == theirs.forest()
    else => self == other
  }
}

// No puzzle has two saves, and no two puzzles share one.
pub proof fn a_puzzle_id_names_one_puzzle(first: Walk, second: Walk) {
  claim (first.puzzle_id() == second.puzzle_id()) == first.is_same_puzzle(second)

  an_id_reads_back(first.unnamed())
  an_id_reads_back(second.unnamed())
}

pub fn Walk.chapter(self) -> Chapter? {
  if self is :tale(number) { chapters[number - 1] } else { none }
}

pub fn Walk.next_chapter(self) -> Walk? {
  :tale(number) = self else return none
  :tale(try ChapterNumber.of(number + 1))
}

pub fn Walk.forest(self) -> Forest {
  // A test says the same of each chapter, and a made forest is checked when it becomes a Puzzle.
  claim self is :tale(_) | :made(_)
    or (sight.has_one_solution(result) and deduce.needs_no_guess(result))

  match self {
    :tale(number) => chapters[number - 1].forest
    :daily(date) => grow.grow(Wood.thicket.recipe(), seed_count + date.day_number())
    :wild(wood, seed) => grow.grow(wood.recipe(), seed)
    :made(design) => design.forest()
  }
}

// A forest can take seconds to grow, so it's kept together with the walk that it belongs to.
pub type Puzzle { pub readonly walk: Walk, pub readonly forest: Forest }
  claim @forest == @walk.forest()
  // Whatever link it came from, it has one solution. A test says the same of each chapter.
  claim @walk is :tale(_) or (sight.has_one_solution(@forest) and deduce.needs_no_guess(@forest))

// Anyone can write a made forest's link, so there's no puzzle unless it's Ready.
pub fn Puzzle.of(walk: Walk) -> Puzzle? {
  claim (result is none) == (walk is :made(_) and not ready.is_ready(walk.forest()))
  claim if result is some(puzzle) { puzzle.walk == walk }

  forest = walk.forest()
  if walk is :made(_) and not ready.is_ready(forest) { return none }
  Puzzle { walk, forest }
}

pub proof fn a_ready_drafts_link_opens_its_puzzle(draft: Draft, name: Name?) {
  require appraisal.is_ready(draft)
  claim Walk.from_id(Walk.made(Design.of(draft, name: name)).id()) is some(walk)
    and Puzzle.of(walk) is some(puzzle)
    and sight.is_only_solution(draft.board, puzzle.forest)
    and puzzle.walk is :made(design)
    and design.name == name

  an_id_reads_back(:made(Design.of(draft, name: name)))
}
