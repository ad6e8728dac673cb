// The rules, with pictures.
import widgets/shortcuts
import ../making/name { longest_name }
import ../rules/board { Board }
import ../rules/forest { Forest }
import ../rules/grid { Cell, Heading, Pair }
import ../state/keys
import ./beams { Beams }
import ./pieces { Ground, PairPiece, WitnessPiece, view_box }
import ./scroll { Scroll }
import ./verdicts { Verdicts }

data Example { key caption: Text, board: Board }

const examples = [
  example("1! . . .", :west, "A pair heads straight for it, so it sees a fox and runs."),
  example("1 . . .", :north, "It sees a fox from the side, and stays calm."),
  example("0 . . .", :east, "It sees only the tiger, and tigers aren't counted."),
  example("0 # . .", :west, "It doesn't run from a pair that it can't see."),
]

// Each has a witness at A1 and a fox at C1, and only its top two rows are shown.
fn example(top_row: Str, heading: Heading, caption: Str) -> Example {
  var board = Board(Forest.from_map(1, top_row + "\n. . . .".repeat(3)))
  board.add(Pair(Cell(2, 0), heading)) catch _ { panic("an example's pair doesn't fit") }
  Example { caption, board }
}

pub view Help(on.close) {
  <Scroll title="How to play" on.close={on.close()}>
    <p>
      "Each fox strolls one square ahead of his own tiger, and takes the credit when animals run. "
      <strong>"Place all the pairs so that every witness's report is true."</strong>
      " There's one solution, and it never needs a guess."
    </p>
    <p>
      "A witness looks all four ways along its row and column, as far as the first tree or creature. "
      "Its number is how many of those first things were foxes. A red burst means that it ran. "
      "Pairs may touch, but no creature belongs to two."
    </p>
    <div class="examples">
      for shown in examples { <Figure shown={shown}/> }
    </div>
    <p>"A mark on a witness compares its report with the pairs that you've placed."</p>
    <Verdicts/>
    <p>
      "A tick speaks only of the board as it stands, and the next pair may take it away. "
      "That's why a witness that saw no fox starts with one."
    </p>
    <div class="columns">
      <Gestures/>
      <shortcuts.Sheet commands={keys.commands}/>
    </div>
    <Making/>
  </Scroll>
}

view Making() {
  <div class="making">
    <h3>"Making a forest"</h3>
    <p>
      "Choose “Make a forest” in Forests, to set a puzzle for your friends. "
      "Your draft is kept until you change it."
    </p>
    <ul>
      <li>"Choose a size, and place up to seven pairs, just as you do in play."</li>
      <li>
        "Add witnesses and trees with their tools, and press one again to remove it. "
        "Each witness says what it truly sees, so you never write a report."
      </li>
      <li>"The keys 1, 2 and 3 choose a tool, Enter uses it on a square, and Delete erases."</li>
      <li>
        "If there's more than one solution, “Show another” draws one in blue. "
        "If the hints can't finish it, the pairs that they don't reach are ringed. "
        "“Add witnesses” can often mend either."
      </li>
      <li>
        "If you like, give it a name of up to {longest_name} characters. "
        "Your friends will see that as its heading."
      </li>
      <li>
        "Once it's Ready, play it or copy its link. "
        "The link holds the whole puzzle and its name, but not where your pairs stand."
      </li>
    </ul>
  </div>
}

view Figure(shown: Example) {
  <figure>
    <svg viewBox={view_box(4, 2)} aria-hidden="true">
      <Ground forest={shown.board.forest}/>
      for witness in shown.board.forest.witnesses() {
        <WitnessPiece witness={witness} verdict={:waits}/>
      }
      for pair in shown.board.pairs key pair { <PairPiece pair={pair}/> }
      <Beams board={shown.board} from={Cell(0, 0)}/>
    </svg>
    <figcaption>{shown.caption}</figcaption>
  </figure>
}

view Gestures() {
  <ul>
    <li>"Pick the fox's square and then an arrow, or drag from it the way he walks."</li>
    <li>"Drag a fox to turn him, and press a pair to remove it."</li>
    <li>"Point at a witness to see what it sees."</li>
    <li>"Notes are only for you. Write them with their tools, or by a right click."</li>
    <li>
      "On the board, the arrow keys move, and with Shift they place a pair. "
      "F and X write notes, and Delete erases."
    </li>
  </ul>
}
