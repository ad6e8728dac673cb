// The tale's chapters, in order. Each has a line of the story, and one thing to learn.
import ../rules/forest { Forest }

pub data Chapter { title: Text, story: Text, lesson: Text, forest: Forest }

pub const chapters: List<Chapter> = [
  Chapter {
    title: "The Boast",
    story: "“Eat me? Heaven made me king of the beasts,” said the fox. “Walk behind me, Tiger, "
      + "and see.”",
    lesson: "A witness runs only when a pair is heading straight for it. Where is there room "
      + "for a fox, with a tiger behind him?",
    forest: Forest.from_map(1, """
      #  .  .  .
      1! .  .  #
      .  .  .  .
      #  .  #  .
      """),
  },
  Chapter {
    title: "Passing By",
    story: "The next animal went on with its lunch. “Short-sighted,” said the fox.",
    lesson: "A witness that saw a fox and stayed calm saw him from the side. Had he been "
      + "walking away, his tiger would have hidden him.",
    forest: Forest.from_map(1, """
      1  .  .  #
      #  .  #  .
      .  .  .  .
      .  #  .  .
      """),
  },
  Chapter {
    title: "Two Accounts",
    story: "One swore that it was a terror. The other thought it a nice day for a walk.",
    lesson: "Witnesses look along their row and their column. If two saw the same fox, he "
      + "stands where their lines cross.",
    forest: Forest.from_map(1, """
      #  .  #  .
      .  .  .  1
      .  .  .  .
      .  1! .  .
      """),
  },
  Chapter {
    title: "A Cousin Tries It",
    story: "Good ideas travel fast among foxes. By noon there were two.",
    lesson: "A witness sees at most one fox each way. The one at D2 saw two, and only two of "
      + "its three ways have room for a pair, so there's a fox in each of those.",
    forest: Forest.from_map(2, """
      .  .  .  .
      1  .  .  2
      .  .  #  .
      .  1! .  #
      """),
  },
  Chapter {
    title: "Only Stripes",
    story: "“A fox?” said one. “I saw nothing but stripes, going the other way.”",
    lesson: "A witness that saw no fox may still have one in its row. Sight stops at a tiger, "
      + "and tigers aren't counted.",
    forest: Forest.from_map(2, """
      1  .  #  .  1!
      .  1  .  .  .
      .  #  .  .  .
      .  .  .  0  .
      #  .  .  .  .
      """),
  },
  Chapter {
    title: "The Narrow Glade",
    story: "The tiger began to wonder how so small a creature had come by so great a name.",
    lesson: "Try a fox on a square, facing each way. If no way works, mark the square No fox. A "
      + "tiger may still stand there.",
    forest: Forest.from_map(2, """
      .  .  1  .  #
      .  #  .  .  #
      .  .  2  .  .
      .  .  .  .  1!
      .  .  1  .  .
      """),
  },
  Chapter {
    title: "What You Can't See",
    story: "Doom was walking straight toward one of them, and it never knew.",
    lesson: "A calm witness rules out only the pairs that it would see coming. Behind another "
      + "creature, a pair can head straight for it.",
    forest: Forest.from_map(3, """
      #  .  #  .  .
      .  .  .  0  .
      1  .  .  .  2!
      .  2  .  .  .
      #  .  1! .  .
      """),
  },
  Chapter {
    title: "Three Kings",
    story: "Three kings of the beasts met in one small wood, and each pretended not to notice.",
    lesson: "When you know where a fox is but not his heading, mark the square Fox here. No "
      + "tiger can use it.",
    forest: Forest.from_map(3, """
      .  2  .  .  1
      .  .  .  .  .
      1  .  .  .  #
      .  1  .  1! .
      #  .  #  .  .
      """),
  },
  Chapter {
    title: "An Audience",
    story: "One old neighbor watched three of them go by, and didn't so much as blink.",
    lesson: "Begin with the largest report, or with the witness that has the fewest squares in "
      + "view.",
    forest: Forest.from_map(3, """
      .  .  #  .  .  .
      1! .  .  .  0  .
      .  .  .  .  .  .
      .  3  .  .  .  1
      #  .  .  0  .  .
      .  .  2! .  #  #
      """),
  },
  Chapter {
    title: "Old News",
    story: "The forest was getting used to it. The foxes held their tails a little higher.",
    lesson: "A fox who's seen along both a row and a column is heading for one of those two "
      + "witnesses.",
    forest: Forest.from_map(4, """
      2  .  .  .  1  .
      .  .  1  #  .  #
      .  .  .  0  .  .
      .  1  .  .  .  .
      1  .  .  .  .  2!
      .  .  #  #  .  .
      """),
  },
  Chapter {
    title: "The Stampede",
    story: "Then somebody screamed, and it was quite like old times.",
    lesson: "One oncoming pair is enough to make a witness run. The other foxes that it saw may "
      + "only be passing.",
    forest: Forest.from_map(4, """
      .  .  2! .  .  .
      .  .  .  .  .  1!
      #  .  3! .  .  .
      .  0  .  1  .  #
      .  .  .  #  .  0
      #  .  .  .  2! .
      """),
  },
  Chapter {
    title: "Morning Mist",
    story: "In the mist, it was hard to say who was following whom.",
    lesson: "No two foxes share a tiger. A pair that would take another fox's only escort is in "
      + "the wrong place.",
    forest: Forest.from_map(5, """
      .  .  #  .  1  .  1
      .  1  .  .  .  1  .
      .  .  .  0  .  .  .
      .  1! .  .  .  .  .
      #  .  1! .  2  .  .
      #  #  .  1  #  .  1
      .  .  .  #  .  .  .
      """),
  },
  Chapter {
    title: "The Tiger's Doubt",
    story: "“It's odd,” said the tiger, “that they always look just above your head.”",
    lesson: "Count the foxes that are left. The last ones have to explain every report that's "
      + "still short.",
    forest: Forest.from_map(5, """
      #  .  0  .  .  1! .
      .  1  .  .  1  .  .
      #  .  #  3! .  .  1
      .  1  .  .  #  .  .
      0  .  .  .  .  .  #
      .  .  .  .  .  1  .
      .  .  3! .  .  .  #
      """),
  },
  Chapter {
    title: "A Court of Foxes",
    story: "Soon no fox of any standing would be seen out without one.",
    lesson: "After each pair, look again at the witnesses in its rows and columns. Its tiger "
      + "has shortened somebody's view.",
    forest: Forest.from_map(6, """
      .  1  .  #  #  0  .
      2! .  .  .  .  .  2!
      .  .  2! #  #  .  .
      .  .  .  .  .  2! .
      .  .  1  .  .  .  .
      1! .  .  .  1  .  .
      .  1  .  1  #  .  .
      """),
  },
  Chapter {
    title: "Borrowed Majesty",
    story: "And the tiger believed it all. He never knew that it was him they ran from.",
    lesson: "There's nothing new here, only more of it. Like every forest before, this one "
      + "needs no guess.",
    forest: Forest.from_map(7, """
      .  1  .  .  1  .  .  #
      1  .  .  1  .  .  0  .
      .  .  .  .  .  1! .  .
      #  2  .  .  .  .  .  1!
      #  .  .  1  .  #  1! .
      1! .  .  .  .  2  .  #
      #  .  1! .  #  .  .  #
      .  .  .  3! .  .  .  .
      """),
  },
]
