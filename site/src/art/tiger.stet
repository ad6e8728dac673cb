// The tiger, who can't think why everybody is running.
import ../rules/grid { Heading }
import ./parts { BothSides, cream, ink, pink }

const fur: Literal = "#f7ae2e"

pub view Tiger(heading: Heading) {
  <g class="inked" data-facing={heading.name}>
    match heading {
      :north => <FromBehind/>
      :east => <FromTheSide/>
      :south => <FromTheFront/>
      :west => <g transform="scale(-1 1)"><FromTheSide/></g>
    }
  </g>
}

view Tail() {
  curve = "M0 0 C-14 -4 -12 -18 -7 -24 S-4 -36 -10 -37"

  <g class="tail">
    <path stroke-width="9" d={curve}/>
    <path stroke={fur} stroke-width="5" stroke-dasharray="6 4" stroke-linecap="butt" d={curve}/>
  </g>
}

view Head() {
  <BothSides>
    <circle fill={fur} cx="-18" cy="-18" r="8"/>
    <circle fill={ink} cx="-18" cy="-18" r="3"/>
  </BothSides>
  <path fill={fur} d="M-28 8 l3 -5 Q-26 -22 0 -22 Q26 -22 25 3 l3 5 Q21 23 0 23 Q-21 23 -28 8 Z"/>
  <BothSides>
    <path fill={ink} stroke="none" d="M-25 -5 l9 3 -9 3 Z M-27 6 l11 1 -9 5 Z"/>
  </BothSides>
}

// The stripes on his brow spell "king", as they do on every tiger in a Chinese painting.
view Face() {
  <Head/>
  <path d="M-6 -17 h12 M-4 -13 h8 M-6 -9 h12 M0 -17 v8"/>
  <ellipse fill={cream} stroke="none" cy="13" rx="13" ry="9"/>
  <BothSides>
    <circle fill={cream} stroke="none" cx="-10" cy="-1" r="5.2"/>
    <circle fill={ink} cx="-9.5" cy="-1" r="1.9"/>
    <path stroke-width="1.6" d="M0 10 v3 q-3 5 -7 1"/>
  </BothSides>
  <path fill={pink} stroke-width="1.6" d="M-4 6 h8 l-4 4.5 Z"/>
}

view FromTheSide() {
  <g transform="translate(-33 4)"><Tail/></g>
  for i, x in [-23, 4, -34, 15] key i {
    <rect
      class="leg"
      class.other={i % 2 == 0}
      fill={fur}
      x={x}
      y="12"
      width="12"
      height="25"
      rx="5.5"
    />
  }
  <rect fill={fur} x="-37" y="-10" width="67" height="36" rx="17"/>
  <path fill={cream} stroke="none" d="M-20 25 Q-2 14 16 25 Z"/>
  <path
    fill={ink}
    stroke="none"
    d="M-29 -8 l3 19 4 -21 Z M-18 -10 l3 24 4 -24 Z M-7 -10 l3 20 4 -20 Z"
  />
  <g transform="translate(22 -9) rotate(6) scale(0.95)"><Face/></g>
}

view Trunk() {
  <rect class="foot" fill={fur} x="-19" y="16" width="15" height="24" rx="6.5"/>
  <rect class="foot other" fill={fur} x="4" y="16" width="15" height="24" rx="6.5"/>
  <rect fill={fur} x="-23" y="-8" width="46" height="39" rx="18"/>
  <BothSides>
    <path fill={ink} stroke="none" d="M-23 8 l14 4 -14 2 Z M-22 18 l13 2 -10 4 Z"/>
  </BothSides>
}

view FromTheFront() {
  <g transform="translate(22 20) scale(-1 1) rotate(-12)"><Tail/></g>
  <Trunk/>
  <ellipse fill={cream} stroke="none" cy="17" rx="8" ry="12"/>
  <g transform="translate(0 -13)"><Face/></g>
}

view FromBehind() {
  <Trunk/>
  <g transform="translate(0 -15)">
    <Head/>
    <path
      fill={ink}
      stroke="none"
      d="M-11 -13 q11 -7 22 0 Z M-13 -3 q13 -8 26 0 Z M-11 8 q11 -7 22 0 Z"
    />
  </g>
  <g transform="translate(0 21) scale(-1 1) rotate(-55)"><Tail/></g>
}
