// The hint that's showing, if any.
import ../solver/hint { Hint, hint_for }
import ../words/advice { advice_for }
import ./game

var current: Hint? = none
pub var is_answered = false

pub live shown = @current.map(advice_for)

// A hint is about one sheet, so any change puts it away.
task drop_stale_hint {
  restart on game.sheet

  dismiss()
}

// The first ask gets a question, and the second its answer.
pub fn ask() {
  if @current is none { @current = hint_for(game.sheet) } else { @is_answered = true }
}

pub fn follow() {
  taken = @current else return
  dismiss()
  game.change(sheet => taken.apply(edit sheet))
}

pub fn dismiss() {
  @current = none
  @is_answered = false
}
