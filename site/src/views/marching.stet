// The procession, as it's drawn on the board.
import ../art/animals { Animal, species_at }
import ../art/fox { Fox }
import ../art/tiger { Tiger }
import ../rules/grid { Cell }
import ../rules/procession { Procession }
import ../state/parade
import ./pieces { onto, unit }

const boasts: List<Text> = [
  "See how they run?",
  "Make way for me!",
  "It's my stern look.",
  "Happens every time.",
]

const marvels: List<Text> = ["What a fearsome fox!", "Glad he's on my side.", "And so small, too!"]

pub view Marching(procession: Procession) {
  live forest = procession.board.forest
  live pairs = procession.board.pairs

  // The trees stay put, so counting them picks the same lines all through one procession.
  live script = @forest.cells().count(cell => @forest.tile(cell) is :tree) + @pairs.size

  for witness in @forest.witnesses() {
    <g class="bystander" transform={onto(witness.cell)}>
      <ellipse class="shadow" cy="36" rx="24" ry="5"/>
      <Animal species={species_at(witness.cell)} is_afraid={false}/>
    </g>
  }
  for i, pair in @pairs key i {
    <g class="marchers">
      <Walker cell={pair.tiger()}><Tiger heading={pair.heading}/></Walker>
      <Walker cell={pair.fox}><Fox heading={pair.heading}/></Walker>
    </g>
  }
  for cell, away in procession.runaways key cell {
    <g class="runaway {away.name}" transform={onto(cell)}>
      <g class="bolt"><Animal species={species_at(cell)} is_afraid={true}/></g>
    </g>
  }
  if @pairs.last() is some(speakers) {
    if 2 <= procession.beat < 6 {
      <Speech from={speakers.fox} side={@forest.side} words={boasts[@script % boasts.size]}/>
    } else if procession.beat >= parade.beats - 5 {
      <Speech from={speakers.tiger()} side={@forest.side} words={marvels[@script % marvels.size]}/>
    }
  }
}

view Walker(cell: Cell, children: view()) {
  <g class="walker" style.translate="{cell.x * unit}px {cell.y * unit}px">
    <ellipse class="shadow" cy="37" rx="32" ry="6"/>
    <g class="bob">children()</g>
  </g>
}

// A bubble is larger in a large forest, so that it can still be read. It leans inward near the
// edges, and hangs below a speaker in the top row.
view Speech(from: Cell, side: Int, words: Str) {
  live percent = max(100, side * 20)
  live lean = overhang(from.x, @percent) - overhang(side - 1 - from.x, @percent)
  live up = if from.y == 0 { -1 } else { 1 }

  <g class="speech" style.translate="{from.x * unit}px {from.y * unit}px" style.scale="{@percent}%">
    <path
      transform="scale(1 {@up})"
      d="M0 -34 L-8 -52 H{@lean - 88} a19 19 0 0 1 0 -38 h176 a19 19 0 0 1 0 38 H8 Z"
    />
    <text x={@lean} y={6 - 71 * @up}>{words}</text>
  </g>
}

const half_bubble_width = 110

fn overhang(squares_to_edge: Int, percent: Int) -> Int {
  room = squares_to_edge * unit + unit / 2
  max(0, half_bubble_width - room * 100 / percent)
}
