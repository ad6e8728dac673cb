// The witnesses. Their kinds differ only in looks, and give the hints something to call them.
import ../rules/grid { Cell }
import ./parts { BothSides, cream, ink, pink }

pub table Species | fur: Literal {
  hare            | "#f3ede4"
  deer            | "#c89562"
  panda           | "#fffdf7"
  monkey          | "#94705a"
  boar            | "#9a9aa6"
}

// No two animals within four squares of each other in a row or a column are of one kind.
pub fn species_at(cell: Cell) -> Species {
  Species.all[(cell.x + 2 * cell.y + 3).floor_mod(Species.all.size)]
}

pub view Animal(species: Species, is_afraid: Bool) {
  <g class="inked">
    if is_afraid {
      <BothSides>
        <ellipse
          fill={species.fur}
          cx="-31"
          cy="0"
          rx="11"
          ry="5"
          transform="rotate(35) translate(26 31)"
        />
      </BothSides>
    }
    <path
      fill={if species == :panda { ink } else { species.fur }}
      d="M-17 36 Q-20 12 0 12 Q20 12 17 36 Z"
    />
    <path fill={cream} stroke="none" d="M-9 35 Q-10 20 0 20 Q10 20 9 35 Z"/>
    <BothSides><Ear species={species}/></BothSides>
    <ellipse fill={species.fur} cy="2" rx="22" ry="19"/>
    <Muzzle species={species}/>
    <BothSides>
      if is_afraid {
        <circle fill="#fff" stroke-width="1.4" cx="-9" cy="-1" r="5.2"/>
        <circle fill={ink} cx="-9" cy="-1" r="0.9"/>
      } else {
        <path stroke={if species == :panda { cream } else { ink }} d="M-13 0 q3.5 -5 7 0"/>
      }
    </BothSides>
    if is_afraid {
      <ellipse fill={ink} cy="16" rx="2.4" ry="2.6"/>
      <path fill="#9fdcf5" stroke-width="1.2" d="M-31 -24 q-8 11 0 12 q8 -1 0 -12 Z"/>
    } else {
      <path stroke-width="1.6" d="M-4 14 q4 3.5 8 0"/>
    }
  </g>
}

view Ear(species: Species) {
  match species {
    :hare => {
      <path fill={species.fur} d="M-14 -10 C-27 -44 -1 -48 -3 -12 Z"/>
      <path stroke={pink} stroke-width="4" d="M-9 -17 l-2 -13"/>
    }
    :deer => {
      <path
        stroke="#6d4a2f"
        stroke-width="3.5"
        d="M-7 -14 q-2 -12 -9 -20 M-10 -24 l3 -10 M-11 -25 l-9 0"
      />
      <path fill={species.fur} d="M-15 -10 Q-24 -19 -33 -12 Q-29 -1 -19 -2 Z"/>
    }
    :panda => <circle fill={ink} cx="-16" cy="-14" r="7"/>
    :monkey => <circle fill="#f5cfae" cx="-23" cy="1" r="7"/>
    :boar => <path fill="#6f6f7d" d="M-20 -5 L-23 -22 Q-12 -22 -6 -14 Z"/>
  }
}

view Muzzle(species: Species) {
  match species {
    :hare => <path fill={pink} stroke-width="1.2" d="M-3 7 h6 l-3 3.5 Z"/>
    :deer => {
      <ellipse fill={cream} stroke="none" cy="12" rx="10" ry="8"/>
      <ellipse fill={ink} cy="8" rx="2.6" ry="1.5"/>
    }
    :panda => {
      <BothSides><ellipse fill={ink} cx="-9.5" rx="6" ry="7"/></BothSides>
      <ellipse fill={ink} cy="9" rx="2.4" ry="1.2"/>
    }
    :monkey => {
      <path
        fill="#f5cfae"
        stroke="none"
        d="M0 -6 C-16 -20 -24 2 -12 7 C-16 24 16 24 12 7 C24 2 16 -20 0 -6 Z"
      />
      <path d="M-2 8 v0.5 M2 8 v0.5"/>
    }
    :boar => {
      <BothSides><path fill={cream} stroke-width="1.2" d="M-8 15 q-7 0 -7 -9 l7 5 Z"/></BothSides>
      <ellipse fill={pink} stroke-width="1.4" cy="8" rx="6.5" ry="4.2"/>
      <path d="M-2 7.5 v1 M2 7.5 v1"/>
    }
  }
}
