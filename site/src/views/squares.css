.squares { position: absolute; inset: 0; display: grid; grid-auto-rows: minmax(0, 1fr); touch-action: pinch-zoom }
[role=row] { display: grid; grid-auto-flow: column; grid-auto-columns: minmax(0, 1fr) }
[role=gridcell] { position: relative }

button { position: absolute; min-width: 0; min-height: 0; padding: 0; -webkit-tap-highlight-color: transparent }
.square { inset: 0; width: 100%; height: 100%; border-radius: 14%; background: none; cursor: pointer }
.square:focus-visible { outline: 3px solid #1f4f8f; outline-offset: -3px }
@media (hover: hover) { .square:hover { background: #ffffff30 } }
.square.aimed { background: #fff8dc20; box-shadow: inset 0 0 0 3px #c2431f }

.arrow {
  --out: max(50%, 1.8rem);
  z-index: 2;
  top: 50%;
  left: 50%;
  translate: -50% -50%;
  display: grid;
  place-content: center;
  width: clamp(2.1rem, 5vw, 2.75rem);
  height: clamp(2.1rem, 5vw, 2.75rem);
  border: 2px solid #fff;
  border-radius: 50%;
  background: #c2431f;
  color: #fff;
  font-size: 1.3rem;
  box-shadow: 0 0 0.5rem #0005;
  cursor: pointer;
}
.arrow.blocked { background: #7d8672; opacity: 0.45 }
.arrow.north { top: calc(50% - var(--out)) }
.arrow.south { top: calc(50% + var(--out)) }
.arrow.west { left: calc(50% - var(--out)) }
.arrow.east { left: calc(50% + var(--out)) }

@media (orientation: landscape) and (max-height: 30rem) { .arrow { --out: max(50%, 1.5rem); width: 2rem; height: 2rem } }
