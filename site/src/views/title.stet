// The puzzle's name, and how many of its pairs are out.
import ../art/fox { FoxFace }
import ../state/desk
import ../state/game
import ../words/titles { kind_of, title_of }

pub view Title() {
  live placed = desk.board.pairs.size
  live wanted = desk.forest.pair_count
  live is_named = not desk.is_making and game.walk is :made(design) and design.name is not none

  <div class="title">
    kind: Text = if desk.is_making { "Your draft" } else { kind_of(game.walk) }
    title: Text = if desk.is_making { "Make a forest" } else { title_of(game.walk) }
    <hgroup>
      <p>{kind}</p>
      <h2 class.given-name={@is_named}><bdi>{title}</bdi></h2>
    </hgroup>
    <div class="tally" class.unknown={desk.is_growing}>
      <div>
        for i in 0..@wanted {
          <svg class.missing={i >= @placed} viewBox="-27 -32 54 54" aria-hidden="true">
            <FoxFace/>
          </svg>
        }
      </div>
      <p>
        "{@placed} of {if desk.is_making { "up to " } else { "" }}{@wanted.with_noun("pair", "pairs")}"
      </p>
    </div>
  </div>
}
