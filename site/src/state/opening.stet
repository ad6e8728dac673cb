// Which puzzle is open. It follows the address, and grows the forest that the address names.
import router
import worker
import widgets/toasts
import ../puzzles/walk { Puzzle, Walk }
import ./address

// `to_resume` gives the walk to open if the address names none, or one that's refused. `on.open`
// runs each time that `puzzle` is set, so that no board outlasts the puzzle that it belongs to.
pub helper open_puzzle(to_resume: fn() -> Walk, on.open) {
  pub var walk = addressed_walk() else to_resume()

  // This is none until the walk's forest has grown, or been checked if it's a made one.
  pub var puzzle = chapter_puzzle(@walk)

  task follow_address {
    restart on address.asked_for

    if address.is_making { return }
    if addressed_walk() is some(next) {
      if next == @walk { return }
      (@walk, @puzzle) = (next, chapter_puzzle(next))
      on.open()
    } else if address.asked_for is not none {
      refuse_link(@walk)
    } else {
      router.replace(address.link_to(@walk))
    }
  }

  // Opening another puzzle or the draft stops this, along with its worker.
  task grow_forest {
    run while @puzzle is none and not address.is_making
    restart on @walk

    wanted = @walk
    grown = await worker.run(() => Puzzle.of(wanted))

    // If the worker can't be loaded, as when the page is offline, the page stands still for it.
    @puzzle = grown else Puzzle.of(wanted)
    on.open()
    if @puzzle is none {
      // A damaged save may name the very forest that was refused.
      last = to_resume()
      refuse_link(if last == wanted { :tale(1) } else { last })
    }
  }
}

fn addressed_walk() -> Walk? { Walk.from_id(try address.asked_for) }

fn chapter_puzzle(asked: Walk) -> Puzzle? {
  if asked is :tale(_) { Puzzle.of(asked) } else { none }
}

fn refuse_link(instead: Walk) {
  toasts.show("That link doesn't lead to a forest, so here's another.")
  router.replace(address.link_to(instead))
}
