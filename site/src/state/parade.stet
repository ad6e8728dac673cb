// Plays the procession, a beat at a time.
import ../rules/procession { Procession }
import ./address
import ./game
import ./sound

pub const beats = 14

// The walk in views/marching.css takes as long.
const beat_time = 700ms

pub var showing: Procession? = none

task follow_sheet {
  restart on game.sheet

  stop()
  if game.was_just_solved and not Window.matches_media("(prefers-reduced-motion: reduce)") {
    watch()
  }
}

task stop_for_draft {
  run while address.is_making

  stop()
}

pub action watch() {
  restart if running

  var walking = Procession(game.board)
  for _ in 0..beats {
    @showing = copy walking
    sound.march_beat(walking.beat, beat_time)
    await sleep(beat_time)
    walking.advance()
  }

  @showing = none
}

pub fn stop() {
  watch.stop()
  @showing = none
}
