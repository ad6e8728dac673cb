// Where a speech goes in the procession, in the units that the board is drawn in.
import ../rules/forest { Side }
import ../rules/grid { Cell, Heading, Pair }
import ./pieces { unit }

pub type Speaker = fox | tiger
pub data Point { x: Int, y: Int }

// `tip` is the end of its tail.
pub data Bubble { middle: Point, tip: Point }

// A bubble glides along with the pair, and keeps to one side of them for the whole of their step.
pub data Glide { way: Heading, from: Bubble, to: Bubble }

// A bubble is larger in a large forest, so that it can still be read.
pub fn fifths(side: Side) -> Int { side.clamp(5, 8) }

// These are a fifth of the sizes that it's drawn at, with room for its outline.
const half_width = 22
const half_height = 4
const tail_length = 3

// From the middle of a square, this clears the ears and tail of a creature who's bobbing along.
const clearance = 58

// It lies wholly beyond this square, in that direction.
spec fn is_beyond(bubble: Bubble, way: Heading, cell: Cell, side: Side) -> Bool {
  half = fifths(side) * if way.dx == 0 { half_height } else { half_width }
  edge = (cell.x * way.dx + cell.y * way.dy) * unit + unit / 2
  bubble.tip.x * way.dx + bubble.tip.y * way.dy > edge
    and bubble.middle.x * way.dx + bubble.middle.y * way.dy - half > edge
}

fn is_inside(bubble: Bubble, side: Side) -> Bool {
  (across, down) = (half_width * fifths(side), half_height * fifths(side))
  (start, end) = (-unit / 2, side * unit - unit / 2)
  start + across <= bubble.middle.x <= end - across
    and start + down <= bubble.middle.y <= end - down
}

pub fn glide(speaker: Speaker, was: Pair, now: Pair, side: Side) -> Glide {
  // It's on the same side of both creatures before and after, so it covers neither on the way.
  claim every cell in [was.fox, was.tiger()] { is_beyond(result.from, result.way, cell, side) }
  claim every cell in [now.fox, now.tiger()] { is_beyond(result.to, result.way, cell, side) }

  spec is_in_forest = every cell in [was.tiger(), was.fox, now.fox] {
    0 <= cell.x < side and 0 <= cell.y < side
  }

  claim if side >= 4 and is_in_forest and now.tiger() == was.fox {
    is_inside(result.from, side) and is_inside(result.to, side)
  }

  // It's best right next to the speaker, with his companion out of the way.
  own_end = if speaker == :fox { now.heading } else { now.heading.opposite() }
  ways: List<Heading> = if own_end.dx == 0 { [own_end, :east, :west, :north] } else { [:north] }
  for way in ways {
    (from, to) = (beside(speaker, was, way, side), beside(speaker, now, way, side))
    if is_inside(from, side) and is_inside(to, side) { return Glide { way, from, to } }
  }

  Glide {
    way: :south,
    from: beside(speaker, was, :south, side),
    to: beside(speaker, now, :south, side),
  }
}

// Above or below the pair, it leans inward near the edges.
fn beside(speaker: Speaker, pair: Pair, way: Heading, side: Side) -> Bubble {
  (fox, tiger) = (pair.fox, pair.tiger())
  mouth = if speaker == :fox { fox } else { tiger }
  tip = match way {
    :north => Point { x: mouth.x * unit, y: min(fox.y, tiger.y) * unit - clearance }
    :south => Point { x: mouth.x * unit, y: max(fox.y, tiger.y) * unit + clearance }
    :west => Point { x: min(fox.x, tiger.x) * unit - clearance, y: mouth.y * unit }
    :east => Point { x: max(fox.x, tiger.x) * unit + clearance, y: mouth.y * unit }
  }

  size = fifths(side)
  margin = half_width * size - unit / 2
  x = tip.x + way.dx * (tail_length + half_width) * size
  middle = Point {
    x: if way.dx == 0 { max(margin, min(x, (side - 1) * unit - margin)) } else { x },
    y: tip.y + way.dy * (tail_length + half_height) * size,
  }

  Bubble { middle, tip }
}
