// The fox, with his nose in the air.
import ../rules/grid { Heading }
import ./parts { BothSides, cream, ink }

const fur: Literal = "#e2572b"

pub view Fox(heading: Heading) {
  <g class="inked" data-facing={heading.name}>
    match heading {
      :north => <FromBehind/>
      :east => <FromTheSide/>
      :south => <FromTheFront/>
      :west => <g transform="scale(-1 1)"><FromTheSide/></g>
    }
  </g>
}

view Tail() {
  <g class="tail">
    <path fill={fur} d="M0 4 C-28 8 -36 -20 -22 -46 C-18 -32 2 -28 2 -6 Z"/>
    <path
      fill={cream}
      d="M-22 -46 C-20 -39 -15 -35 -10 -30 l-8 0 -3 8 -4 -6 -4 6 Q-28 -35 -22 -46 Z"
    />
  </g>
}

view FromTheSide() {
  <g transform="translate(-17 9)"><Tail/></g>
  <path class="leg" stroke-width="5.5" d="M-13 16 l-5 9 1 9"/>
  <path class="leg other" stroke-width="5.5" d="M-7 18 l1 16"/>
  <path class="leg" stroke-width="5.5" d="M8 18 v16"/>
  <path class="leg other" stroke-width="5.5" d="M15 15 l10 5 -1 8"/>
  <path fill={fur} d="M-21 11 Q-21 -1 -6 0 Q4 0 5 -12 L23 -10 Q28 20 6 22 H-10 Q-21 22 -21 11 Z"/>
  <path fill={cream} stroke="none" d="M13 -8 H22 Q25 12 14 18 Q9 6 13 -8 Z"/>
  <g transform="translate(15 -14) rotate(-14)">
    <path fill={ink} d="M-2 -11 L3 -27 L9 -10 Z"/>
    <path
      fill={fur}
      d="M-17 6 L-12 -4 L-11 -27 L0 -13 Q9 -13 13 -6 Q19 -2 27 -2 Q20 12 0 13 Q-10 13 -17 6 Z"
    />
    <path
      fill={cream}
      d="M-17 6 Q-4 0 8 3 Q18 3 27 -2 Q20 12 0 13 Q-10 13 -17 6 Z"
      stroke-width="1.4"
    />
    <path fill={ink} stroke="none" d="M-9 -20 L-9 -9 L-3 -12 Z"/>
    <path d="M1 -5 q4 4 8 0"/>
    <circle fill={ink} cx="27" cy="-2" r="2.2"/>
  </g>
}

view Head() {
  <BothSides>
    <path fill={fur} d="M-19 -5 L-20 -29 Q-9 -25 -3 -14 Z"/>
    <path fill={ink} stroke="none" d="M-16 -12 L-17 -24 L-9 -16 Z"/>
  </BothSides>
  <path
    fill={fur}
    d="M-25 5 L-19 -6 Q-13 -17 0 -17 Q13 -17 19 -6 L25 5 Q15 16 0 19 Q-15 16 -25 5 Z"
  />
}

pub view FoxFace() {
  <g class="inked">
    <Head/>
    <BothSides>
      <path fill={cream} stroke="none" d="M-23 5 Q-9 0 -3 11 L1 13 V18 Q-14 15 -23 5 Z"/>
      <path d="M-13 -3 q4 5 8 1"/>
    </BothSides>
    <ellipse fill={ink} cy="12" rx="2.6" ry="1.8"/>
  </g>
}

view Trunk() {
  <path class="foot" stroke-width="6" d="M-6 22 v14"/>
  <path class="foot other" stroke-width="6" d="M6 22 v14"/>
  <ellipse fill={fur} cy="11" rx="14" ry="17"/>
}

view FromTheFront() {
  <g transform="translate(-8 22) rotate(-14)"><Tail/></g>
  <Trunk/>
  <path fill={cream} stroke="none" d="M-9 4 H9 Q8 18 0 24 Q-8 18 -9 4 Z"/>
  <g transform="translate(0 -12)"><FoxFace/></g>
}

view FromBehind() {
  <Trunk/>
  <g transform="translate(0 -12)"><Head/></g>
  <g transform="translate(1 19) scale(-0.9 0.9) rotate(-34)"><Tail/></g>
}
