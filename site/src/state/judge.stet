// Works out the appraisal of the draft, after each change.
import worker
import ../making/appraisal { Appraisal, Appraised }
import ../puzzles/design { Design }
import ../puzzles/walk { Walk }
import ../rules/board { Board }
import ./address
import ./maker

var latest: Appraised? = none
var wants_other = false

// This is none while the draft is being checked.
pub live appraisal: Appraisal? = if maker.current.board.pairs.is_empty() {
  :no_pair
} else {
  @latest?.appraisal_of(maker.current)
}

// Only a ready draft can be played or shared.
pub live shared: Walk? = if @appraisal is some(:ready) {
  :made(Design.of(maker.current, name: maker.forest_name))
} else {
  none
}

// The other solution, if it's being shown.
pub live other: Board? = if @wants_other and @appraisal is some(:ambiguous(found)) {
  found
} else {
  none
}

// A change stops this, along with its worker.
task check_draft {
  run while address.is_making and @appraisal is none
  restart on maker.current

  asked = copy maker.current
  found = await worker.run(() => Appraised(asked))

  // If the worker can't be loaded, the page stands still for it, as it does for a growing forest.
  @latest = found else Appraised(asked)
}

task put_away_other {
  restart on maker.current, address.is_making

  show_other(false)
}

pub fn show_other(is_wanted: Bool) { @wants_other = is_wanted }
