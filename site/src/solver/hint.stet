// What to tell a player who asks for help: a mistake if they've made one, and else the next step.
import ../rules/grid { Cell, Pair }
import ../rules/sheet { Note, Sheet }
import ./deduce { Step }

pub type Hint = wrong_pair(Pair) | wrong_note(Cell, Note) | step(Step)

pub fn hint_for(sheet: Sheet) -> Hint? {
  solution = try deduce.solve(sheet.board.forest)
  for pair in sheet.board.pairs {
    if not solution.pairs.has(pair) { return :wrong_pair(pair) }
  }

  for cell in sheet.board.forest.cells() {
    note = sheet.note_at(cell) else continue
    has_fox = solution.pairs.any(pair => pair.fox == cell)
    if has_fox != (note == :fox) { return :wrong_note(cell, note) }
  }

  :step(try deduce.next_step(sheet))
}

pub fn Hint.apply(self, edit sheet: Sheet) {
  match self {
    :wrong_pair(pair) => sheet.erase(pair.fox)
    :wrong_note(cell, _) => sheet.erase(cell)
    :step(step) => step.apply(edit sheet)
  }
}
