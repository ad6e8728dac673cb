// A witness's four lines of sight, each as far as the first tree or creature.
import ../art/marks
import ../rules/board { Board }
import ../rules/grid { Cell, Heading }
import ../rules/sight
import ./pieces { onto, unit }

pub view Beams(board: Board, from: Cell) {
  <g transform={onto(from)}>
    for toward in Heading.all {
      sighting = sight.sighting(board, from, toward)
      open_squares = sight.reach(board, from, toward) - 1
      <g class="beam {toward.name} {sighting.name}" transform="rotate({marks.degrees(toward)})">
        if open_squares > 0 or sighting != :no_fox {
          end = -unit / 2 - open_squares * unit
          <rect x="-26" y={end} width="52" height={open_squares * unit}/>
          <line y1={-unit / 2} y2={end}/>
          <circle cy={end} r="8"/>
        }
      </g>
    }
  </g>
}
