// Three kinds of tree, all of which block the view alike.
import ../rules/grid { Cell }

const bark: Literal = "#7a5236"

pub view Tree(cell: Cell) {
  <g class="inked leafy">
    <ellipse class="shadow" cy="39" rx="28" ry="6"/>
    match (cell.x * 2 + cell.y) % 3 {
      0 => <Pine/>
      1 => <Camphor/>
      else => <Cedar/>
    }
  </g>
}

view Pine() {
  <path fill={bark} d="M-8 40 Q2 22 -5 6 Q-9 -8 -1 -22 H5 Q0 -8 5 4 Q12 22 7 40 Z"/>
  <path fill="#2f6b50" d="M-43 14 q0 -11 11 -11 q5 -10 16 -5 q14 0 14 14 q-20 8 -41 2 Z"/>
  <path fill="#377a58" d="M2 2 q0 -12 11 -12 q8 -8 17 -1 q13 1 13 14 q-20 6 -41 -1 Z"/>
  <path
    fill="#458c62"
    d="M-29 -18 q0 -12 12 -13 q6 -13 20 -9 q9 -1 12 8 q12 2 11 14 q-28 8 -55 0 Z"
  />
}

view Camphor() {
  <path fill={bark} d="M-7 40 Q-3 28 -5 12 H5 Q3 28 7 40 Z"/>
  <path
    fill="#4b8f58"
    d="M-24 19 a15 15 0 0 1 -8 -27 a17 17 0 0 1 14 -21 a20 18 0 0 1 36 0 a17 17 0 0 1 14 21 a15 15 0 0 1 -8 27 q-24 8 -48 0 Z"
  />
  <path
    stroke="#86bd78"
    stroke-width="3"
    d="M-10 -26 q8 -8 17 -2 M-24 -6 q3 -8 11 -7 M6 4 q8 -7 16 0"
  />
}

view Cedar() {
  <rect fill={bark} x="-5" y="22" width="10" height="18"/>
  <path fill="#2a624d" d="M0 -16 Q14 14 35 23 Q0 34 -35 23 Q-14 14 0 -16 Z"/>
  <path fill="#337257" d="M0 -30 Q11 -4 28 4 Q0 13 -28 4 Q-11 -4 0 -30 Z"/>
  <path fill="#408563" d="M0 -43 Q7 -24 20 -15 Q0 -8 -20 -15 Q-7 -24 0 -43 Z"/>
}
