// What's offered once a puzzle is solved.
import icons { Icon }
import ../puzzles/walk { Wood }
import ../state/address
import ../state/game
import ../state/parade
import ../words/phrases

pub view Ending() {
  live next = game.walk.next_chapter()
  live wood = if game.walk is :wild(same, _) { same } else { Wood.thicket }

  <div class="leaf ending">
    <h3>"Every report is true!"</h3>
    <p>{phrases.outcome(game.forest)}</p>
    if game.walk is :tale(_) and @next is none {
      <p>"That's the end of the tale. When someone small is much feared, look behind him."</p>
    }
    <div class="row">
      if @next is some(chapter) {
        <a class="button primary" href={address.link_to(chapter)}>
          "Next chapter"<Icon name={icons.arrow_right}/>
        </a>
      } else {
        <button class="primary" on.click={address.wander(@wood)}>"Another forest"</button>
      }
      <button on.click={if parade.showing is none { parade.watch() } else { parade.stop() }}>
        if parade.showing is none { "Watch them go" } else { "Stop the walk" }
      </button>
    </div>
  </div>
}
