// Puts the drawings on their squares.
import ../art/animals { Animal, species_at }
import ../art/fox { Fox }
import ../art/marks { ReportSign, degrees }
import ../art/tiger { Tiger }
import ../art/trees { Tree }
import ../rules/forest { Forest, Witness }
import ../rules/grid { Cell, Pair }
import ../rules/sight { Verdict }

// The width of a square. The middle of the top left one is the origin.
pub const unit = 100

pub fn view_box(columns: Int, rows: Int) -> Text {
  "{-unit / 2} {-unit / 2} {columns * unit} {rows * unit}"
}

pub fn onto(cell: Cell) -> Text { "translate({cell.x * unit} {cell.y * unit})" }

pub view Ground(forest: Forest) {
  for i, cell in forest.cells() key i {
    <g transform={onto(cell)}>
      <rect
        class="grass"
        class.shaded={(cell.x + cell.y) % 2 == 1}
        x="-50"
        y="-50"
        width="101"
        height="101"
      />
      if forest.tile(cell) is :tree {
        <Tree cell={cell}/>
      } else if (i * i + cell.y) % 3 != 0 {
        <path class="tuft" d="M{i * 37 % 64 - 32} {i * 23 % 14 + 26} l-4 -6 m6 6 v-9 m2 9 l4 -6"/>
      }
    </g>
  }
}

// A tick, a question mark or an exclamation mark.
table mark(verdict: Verdict) -> Str? {
  :agrees  => "M-5 0 l4 4 6 -8"
  :waits   => none
  :doubts  => "M-3.5 -3.5 a3.5 3.2 0 1 1 3.5 3.2 v1.3 m0 5.2 v0.1"
  :objects => "M0 -6 v6 m0 5.5 v0.1"
}

pub view WitnessPiece(witness: Witness, verdict: Verdict) {
  <g class="witness {verdict.name}" class.fled={witness.report.fled} transform={onto(witness.cell)}>
    <rect class="patch" x="-46" y="-46" width="92" height="92" rx="16"/>
    <g transform="translate(-8 7) scale(0.92)">
      <Animal species={species_at(witness.cell)} is_afraid={witness.report.fled}/>
    </g>
    <g class="sign"><ReportSign report={witness.report}/></g>
    <g transform="translate(32 32)"><VerdictSign verdict={verdict}/></g>
  </g>
}

pub view VerdictSign(verdict: Verdict) {
  if mark(verdict) is some(outline) {
    <g class="verdict {verdict.name}">
      <circle r="11"/>
      <path d={outline}/>
    </g>
  }
}

pub view PairPiece(pair: Pair) {
  <g class="pair {pair.heading.name}">
    <path
      class="carpet"
      transform="{onto(pair.fox)} rotate({degrees(pair.heading)})"
      d="M0 -48 L43 -20 V134 q0 12 -12 12 H-31 q-12 0 -12 -12 V-20 Z"
    />
    <g class="tiger" transform={onto(pair.tiger())}><Tiger heading={pair.heading}/></g>
    <g class="fox" transform={onto(pair.fox)}><Fox heading={pair.heading}/></g>
  </g>
}

pub view PairRing(pair: Pair) {
  <rect
    transform="{onto(pair.fox)} rotate({degrees(pair.heading)})"
    x="-47"
    y="-47"
    width="94"
    height="194"
    rx="16"
  />
}
