// The procession, as it's drawn on the board.
import ../art/animals { Animal, species_at }
import ../art/fox { Fox }
import ../art/marks { degrees }
import ../art/tiger { Tiger }
import ../rules/grid { Cell }
import ../rules/procession { Procession }
import ../state/parade
import ./bubble { Point, Speaker }
import ./pieces { onto, unit }

const boasts: List<Text> = [
  "See how they run?",
  "Make way for me!",
  "It's my stern look.",
  "Happens every time.",
]

const marvels: List<Text> = ["What a fearsome fox!", "Glad he's on my side.", "And so small, too!"]

pub view Marching(procession: Procession) {
  live forest = procession.board.forest
  live pairs = procession.board.pairs

  // The trees stay put, so counting them picks the same lines all through one procession.
  live script = @forest.cells().count(cell => @forest.tile(cell) is :tree) + @pairs.size

  for witness in @forest.witnesses() {
    <g class="bystander" transform={onto(witness.cell)}>
      <ellipse class="shadow" cy="36" rx="24" ry="5"/>
      <Animal species={species_at(witness.cell)} is_afraid={false}/>
    </g>
  }
  for i, pair in @pairs key i {
    <g class="marchers">
      <Walker cell={pair.tiger()}><Tiger heading={pair.heading}/></Walker>
      <Walker cell={pair.fox}><Fox heading={pair.heading}/></Walker>
    </g>
  }
  for cell, away in procession.runaways key cell {
    <g class="runaway {away.name}" transform={onto(cell)}>
      <g class="bolt"><Animal species={species_at(cell)} is_afraid={true}/></g>
    </g>
  }
  if 2 <= procession.beat < 6 {
    <Speech procession={procession} speaker={:fox} words={boasts[@script % boasts.size]}/>
  } else if procession.beat >= parade.beats - 5 {
    <Speech procession={procession} speaker={:tiger} words={marvels[@script % marvels.size]}/>
  }
}

view Walker(cell: Cell, children: view()) {
  <g class="walker" style.translate="{cell.x * unit}px {cell.y * unit}px">
    <ellipse class="shadow" cy="37" rx="32" ry="6"/>
    <g class="bob">children()</g>
  </g>
}

// The last pair does the talking.
view Speech(procession: Procession, speaker: Speaker, words: Str) {
  was = procession.came_from.last() else return
  now = procession.board.pairs.last() else return
  side = procession.board.forest.side
  glide = bubble.glide(speaker, was, now, side)

  <g class="speech" key={glide.way} style.--size="{bubble.fifths(side) * 20}%">
    <Gliding key={procession.beat} from={glide.from.middle} to={glide.to.middle}>
      <rect x="-109" y="-19" width="218" height="38" rx="19"/>
      <text y="6">{words}</text>
    </Gliding>
    <Gliding key={procession.beat} from={glide.from.tip} to={glide.to.tip}>
      <path transform="rotate({degrees(glide.way)})" d="M-6 -17.5 L0 -1 L6 -17.5"/>
    </Gliding>
  </g>
}

view Gliding(from: Point, to: Point, children: view()) {
  <g class="gliding" style.--from="{from.x}px {from.y}px" style.translate="{to.x}px {to.y}px">
    children()
  </g>
}
