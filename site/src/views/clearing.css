.clearing {
  --rim: clamp(1.1rem, 3vw, 1.6rem);
  grid-area: board;
  align-self: start;
  display: grid;
  grid-template: ". letters ." var(--rim) "digits field ." auto ". . ." var(--rim) / var(--rim) 1fr var(--rim);
  border-radius: 1.1rem;
  background: linear-gradient(160deg, #35634a, #234636);
  box-shadow: 0 1.2rem 2.4rem -1rem #10241aa0, inset 0 0 0 1px #ffffff22;
  color: #dfebc4;
  font-size: 0.75rem;
  font-weight: 600;
  user-select: none;
  -webkit-user-select: none;
}

@media (orientation: landscape) and (max-height: 30rem) {
  .clearing { --rim: 1.2rem; position: sticky; top: 0.5rem }
}

.letters, .digits { display: grid; place-items: center; line-height: 1 }
.letters { grid-area: letters; grid-auto-flow: column; grid-auto-columns: 1fr }
.digits { grid-area: digits; grid-auto-rows: 1fr }
.field { grid-area: field; position: relative }
.field > svg { display: block; width: 100%; border-radius: 0.4rem }
.growing:not(.sr-only) {
  grid-area: field;
  display: flex;
  align-items: center;
  justify-content: center;
  gap: 0.5rem;
  aspect-ratio: 1;
  border-radius: 0.4rem;
  background: light-dark(#cfdf9f, #a9c48e);
  color: #21402f;
  font: italic 600 1.3rem var(--font-heading);
}

.preview { opacity: 0.75 }
.preview.blocked { opacity: 0.4; filter: grayscale(1) }
.rope { position: absolute; inset: 0 }
