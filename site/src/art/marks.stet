// The signs that are drawn on the board, and again in the buttons and the rules that explain them.
import math { tau }
import ../rules/forest { Report }
import ../rules/grid { Heading }
import ../rules/sheet { Note }

pub fn degrees(heading: Heading) -> Int { 90 * Int(heading) }

// A witness that ran has a burst and a calm one has a bubble, so color isn't the only difference.
pub view ReportSign(report: Report) {
  <g class="report" class.fled={report.fled}>
    if report.fled {
      <polygon points={burst()}/>
    } else {
      <path d="M-14 7 A16 16 0 1 1 -7 14.5 L-17 18 Z"/>
    }
    <text y="8.5">"{report.foxes}"</text>
  </g>
}

fn burst() -> Text {
  corners = List.filled_by(22, i => {
    (angle, radius) = (tau * F64(i) / 22.0, if i % 2 == 0 { 21.0 } else { 15.0 })
    "{(radius * angle.sin()).to_fixed(1)},{(radius * angle.cos()).to_fixed(1)}"
  })

  corners.join(" ")
}

pub view NoteSign(note: Note) {
  match note {
    :fox => {
      <path class="pencil fox" d="M-20 -22 L-7 -11 H7 L20 -22 L20 -3 L25 5 L0 23 L-25 5 L-20 -3 Z"/>
      <path class="pencil fox" d="M-9 2 v1 M9 2 v1"/>
    }
    :no_fox => <path class="pencil" d="M-13 -13 L13 13 M13 -13 L-13 13"/>
  }
}
