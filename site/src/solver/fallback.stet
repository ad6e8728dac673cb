// The step that Hint falls back on, for a player who has gone ahead of the hints.
//
// `deduce.next_step` can find none there, since a pair that's placed early may seem to explain a
// fright, though another will hide it.
import ../rules/sheet { Sheet }
import ./deduce { Rejection, Step, is_forced }
import ./outlook { Outlook }

// The first step that the solver takes from an empty sheet and this one lacks. The sheet has all
// that the step's reasons rest on, so they hold there too.
pub fn missed_step(sheet: Sheet) -> Step? {
  claim if result is some(step) { is_forced(step, sheet) }
  claim every pair in deduce.work_out(sheet.board.forest).sheet.board.pairs {
    sheet.board.pairs.has(pair) or result is not none
  }

  outlook = Outlook(sheet)
  for step in deduce.work_out(sheet.board.forest).steps {
    if is_news(step, sheet, outlook) { return within(step, outlook) }
  }

  none
}

fn is_news(step: Step, sheet: Sheet, outlook: Outlook) -> Bool {
  match step {
    :only_heading(pair, _) | :only_fright(pair, _, _) => not sheet.board.pairs.has(pair)
    :must_be_fox(cell, _) => outlook.is_unknown(cell)
    :cannot_be_fox(cell, _) => not outlook.pairs_from(cell).is_empty()
  }
}

// The same step, without arguing against pairs that plainly have no room.
fn within(step: Step, outlook: Outlook) -> Step {
  match step {
    :only_heading(pair, rejected) => :only_heading(pair, that_fit(rejected, outlook))
    :only_fright(pair, witness, rejected) =>
      :only_fright(pair, witness, that_fit(rejected, outlook))
    :must_be_fox(_, _) => step
    :cannot_be_fox(cell, rejected) => :cannot_be_fox(cell, that_fit(rejected, outlook))
  }
}

fn that_fit(rejected: [Rejection], outlook: Outlook) -> List<Rejection> {
  rejected.filter(it => outlook.fits(it.pair))
}
