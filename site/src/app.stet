import ./art/animals { Animal, Species }
import ./art/fox { Fox }
import ./art/tiger { Tiger }
import ./art/trees { Tree }
import ./rules/grid { Cell, Heading }

view Page() {
  <svg viewBox="-50 -50 800 300" role="img" aria-label="The cast">
    for i, heading in Heading.all key i {
      <g transform="translate({i * 200} 0)"><Tiger heading={heading}/></g>
      <g transform="translate({i * 200 + 100} 0)"><Fox heading={heading}/></g>
    }
    for i, species in Species.all key i {
      <g transform="translate({i * 100} 100)"><Animal species={species} is_afraid={false}/></g>
      <g transform="translate({i * 100} 200)"><Animal species={species} is_afraid={true}/></g>
    }
    for x in 5..8 {
      <g transform="translate({x * 100} 100)"><Tree cell={Cell(x, 0)}/></g>
    }
  </svg>
}
