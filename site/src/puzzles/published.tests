// What a link of each kind gave when the page was first published. People have saved games and
// shared links that name these, so if one changes, mend the solver or the grower, and not its map.
import ../rules/forest { Forest }

pub const published: List<(Text, Forest)> = [
  (
    "glade-0",
    Forest.from_map(3, """
      #  .  .  #  .
      .  2  .  .  .
      #  .  .  .  .
      0  .  1  .  2!
      .  .  .  2! .
      """),
  ),
  (
    "grove-12",
    Forest.from_map(4, """
      .  1  #  .  .  .
      .  .  .  1! .  .
      #  0  .  .  .  #
      .  .  1  .  3  .
      .  #  .  1! .  .
      .  1! .  .  .  .
      """),
  ),
  (
    "thicket-99999",
    Forest.from_map(5, """
      .  .  .  .  .  .  1
      .  #  #  .  .  .  .
      .  #  0  .  3  .  1
      #  .  .  .  .  .  2!
      .  .  .  .  .  1! .
      0  .  #  #  .  .  .
      .  0  .  .  1  .  1
      """),
  ),
  (
    "wildwood-7",
    Forest.from_map(7, """
      .  1! .  .  .  .  #  .
      0  .  .  .  .  1! .  0
      .  2! .  .  2  .  .  #
      .  .  1  2  .  .  2! .
      #  .  .  .  2! .  .  0
      .  .  .  1  .  .  .  .
      1  .  .  2! .  .  #  #
      .  .  .  .  .  #  #  #
      """),
  ),
  (
    "day-2027-01-08",
    Forest.from_map(5, """
      0  .  .  #  #  0  .
      .  .  1! .  .  .  .
      .  #  1  .  3! .  #
      .  0  .  0  .  .  .
      .  .  .  .  .  .  1!
      .  2  .  .  .  .  .
      1! .  #  #  .  .  .
      """),
  ),
]
