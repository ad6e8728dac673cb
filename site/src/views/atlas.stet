// The dialog in which a puzzle is chosen.
import icons { Icon }
import locale
import ../puzzles/tale { chapters }
import ../puzzles/walk { Walk, Wood, chapter_count }
import ../rules/forest { Forest }
import ../state/address
import ../state/game
import ../words/titles { title_of }
import ./pieces { onto, view_box }
import ./scroll { Scroll }

pub view Atlas(on.close) {
  var today = locale.local_date(Clock.now())
  live tale = List.filled_by(chapter_count, i => Walk.tale(i + 1))
  live solved = @tale.count(walk => game.progress.has_solved(walk))
  live unfinished = game.progress.unfinished()

  <Scroll title="Forests" on.close={on.close()}>
    <h3>"The tale " <small>"{@solved} of {chapter_count} solved"</small></h3>
    <div class="choices chapters">
      for i, walk in @tale key i {
        <Choice walk={walk} on.choose={on.close()}>
          <Thumbnail forest={chapters[i].forest}/>
          <span>"{i + 1}. {chapters[i].title}"</span>
        </Choice>
      }
    </div>
    <h3>"The wild " <small>"grown afresh, each with one solution"</small></h3>
    <div class="choices">
      if @today is some(date) {
        <Choice walk={:daily(date)} on.choose={on.close()}>
          <strong>"Today's"</strong>
          <span>{locale.date(date)}</span>
        </Choice>
      }
      for wood in Wood.all {
        <button
          class="plain choice"
          on.click={
            address.wander(wood)
            on.close()
          }
        >
          <strong>{wood.title}</strong>
          <span>"{wood.side} × {wood.side}, {wood.pairs} pairs"</span>
        </button>
      }
    </div>
    <h3>"Your own " <small>"to set for your friends"</small></h3>
    <div class="choices">
      <a
        class="choice"
        href={address.draft_link}
        aria-current={if address.is_making { "page" }}
        on.click={on.close()}
      >
        <strong>"Make a forest"</strong>
      </a>
    </div>
    if not @unfinished.is_empty() {
      <h3>"Unfinished"</h3>
      <div class="choices unfinished">
        for walk in @unfinished key walk.id() {
          <Choice walk={walk} on.choose={on.close()}>
            if walk is :made(design) {
              <Thumbnail forest={design.forest()}/>
              if design.name is some(name) { <strong class="given-name"><bdi>{name}</bdi></strong> }
              <span>
                "{design.side} × {design.side}, {design.pair_count.with_noun("pair", "pairs")}"
              </span>
            } else {
              <strong>{title_of(walk)}</strong>
            }
          </Choice>
        }
      </div>
    }
  </Scroll>
}

view Choice(walk: Walk, on.choose, children: view()) {
  <a
    class="choice"
    href={address.link_to(walk)}
    aria-current={if walk.puzzle_id() == game.walk.puzzle_id() and not address.is_making { "page" }}
    on.click={on.choose()}
  >
    children()
    if game.progress.has_solved(walk) {
      <i class="seal" role="img" aria-label="Solved"><Icon name={icons.paw_print}/></i>
    }
  </a>
}

view Thumbnail(forest: Forest) {
  <svg class="thumbnail" viewBox={view_box(forest.side, forest.side)} aria-hidden="true">
    for cell in forest.cells() key cell {
      match forest.tile(cell) {
        :grass => {}
        :tree => <path class="tree" transform={onto(cell)} d="M0 -40 L36 36 H-36 Z"/>
        :witness(report) => <circle class.fled={report.fled} transform={onto(cell)} r="32"/>
      }
    }
  </svg>
}
