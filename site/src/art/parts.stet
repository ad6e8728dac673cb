// What the drawings share. Each is drawn round the origin, to fit a square that's 100 units wide.

pub const ink: Literal = "#38261d"
pub const cream: Literal = "#fff6e3"
pub const pink: Literal = "#f2aaa0"

// Draws the left half of something, and then its reflection.
pub view BothSides(children: view()) {
  <g>children()</g>
  <g transform="scale(-1 1)">children()</g>
}
