import ../puzzles/tale { chapters }
import ../rules/helpers { at, pair }
import ../rules/sheet { Sheet }
import ../rules/sight
import ../solver/hint { hint_for }

fn blank(chapter: Int) -> Sheet { Sheet(chapters[chapter - 1].forest) }

fn told(sheet: Sheet) -> List<Text> {
  advice = advice_for(hint_for(sheet) else panic("there's no hint"))
  [advice.answer] + advice.reasons
}

expect told(blank(2))
  == ["There's a fox at B1.", "Without one, the monkey at A1 would see too few foxes."]

expect told(blank(3)) == [
  "A fox at B2, heading south, made the hare at B4 run.",
  "If the fox came from B3, the monkey at D2 would see too few foxes.",
  "If the fox came from C4, the monkey at D2 would see too few foxes.",
  "There's no other place left for a pair that the hare at B4 would see coming.",
]

expect told(blank(15)) == [
  "A fox at D6, heading west, made the monkey at A6 run.",
  "If the fox came from B6, the panda at C7 would have stayed calm, or else seen too many foxes.",
  "If the fox came from C6, the panda at C7 would have stayed calm, or else seen too many foxes.",
  "There's no other place left for a pair that the monkey at A6 would see coming.",
]

test "a heading is explained by ruling out the other three" {
  var sheet = blank(2)
  sheet.set_note(at("B1"), :fox)
  expect told(sheet) == [
    "The fox at B1 is heading north.",
    "If he headed west, the monkey at A1 would have run.",
    "Any other way, his tiger has no room.",
  ]
}

test "a witness that could see enough foxes, but only by running, isn't said to see too few" {
  // With no fox at A4, the monkey could still see one at A2 who's heading north.
  expect told(blank(5)) == [
    "There's a fox at A4.",
    "Without one, the monkey at A1 couldn't see enough foxes and stay calm.",
  ]
}

test "a mistake comes before any step" {
  var sheet = blank(2)
  sheet.set_note(at("C1"), :fox)
  expect told(sheet) == ["There's no fox at C1, so that note is wrong."]
  sheet.set_note(at("B1"), :no_fox)
  expect told(sheet) == ["There is a fox at B1, so that note is wrong."]
  sheet.place(pair("B1", :west))
  expect told(sheet) == ["No fox at B1 is heading west."]
}

type Scribble = place(u8, Heading) | note(u8)

test "hints lead from any mess to the solution" (chapter: u8, scribbles: List<Scribble>) {
  var sheet = blank(1 + Int(chapter) % 11)
  cells = sheet.board.forest.cells()
  for scribble in scribbles {
    match scribble {
      :place(i, heading) => sheet.place(Pair(cells[Int(i) % cells.size], heading)) catch _ {
        continue
      }
      :note(i) => sheet.cycle_note(cells[Int(i) % cells.size])
    }
  }

  while hint_for(sheet) is some(next) { next.apply(edit sheet) }

  expect sight.is_solved(sheet.board)
}
