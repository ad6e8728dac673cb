// Runs “Add witnesses” in a worker.
import worker
import widgets/toasts
import ../making/recruit { with_witnesses }
import ./address
import ./maker

pub action add_witnesses() {
  skip if running

  asked = copy maker.current
  found = await worker.run(() => with_witnesses(asked))

  // If the worker can't be loaded, the page stands still for it, as it does for a growing forest.
  if (found else with_witnesses(asked)) is some(fuller) {
    maker.make(fuller)
  } else {
    toasts.show(
      "Adding witnesses failed, since even one on every empty square wouldn't make it Ready. Try moving a pair or a tree.",
      duration: 10s,
    )
  }
}

// The witnesses were meant for the draft as it stood.
task drop_stale_witnesses {
  restart on maker.current, address.is_making

  add_witnesses.stop()
}
