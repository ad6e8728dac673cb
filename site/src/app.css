.page {
  --board: clamp(22rem, min(100dvh - 7rem, 100vw - 28rem), 50rem);
  width: fit-content;
  /* It's centered on the window, so the squares stay put when a long leaf brings a scroll bar. */
  margin-inline: max(0px, (100vw - var(--board) - 27.25rem) / 2) 0;
  padding: 0 1rem 1.5rem;
  outline: none;
}

.masthead { display: flex; align-items: center; gap: 0.6rem; height: 4.75rem }
.masthead > svg { flex: none; width: 2.75rem }
h1 { margin: 0; font-size: 1.5rem; line-height: 1.1 }

nav { display: flex; margin-left: auto }

main {
  display: grid;
  grid-template: "board title" auto "board controls" auto "board talk" 1fr / var(--board) 23rem;
  gap: 1.1rem 2.25rem;
}

@media (max-width: 52rem) {
  .page {
    /* With a heading of one line, the tools end this much further down than the page is wide. */
    --spare: calc(100svh - min(100vw, 36rem) - 9.32rem);
    width: auto;
    max-width: 36rem;
    margin-inline: auto;
    padding-inline: 0.6rem;
    overflow-x: clip;
  }
  .masthead { height: 3.5rem; gap: 0.4rem }
  .masthead > svg { width: 2rem }
  h1 { font-size: 1.05rem }
  nav button { padding-inline: 0.6rem }
  main { grid-template: "title" "board" "controls" "talk" / minmax(0, 1fr); gap: 0.7rem }
}

/* On a phone that's held sideways, the board has the whole height, and all else scrolls beside it. */
@media (orientation: landscape) and (max-height: 30rem) {
  .page {
    --board: min(100dvh - 1rem, 100vw - 19rem);
    /* With a heading of one line, the tools end this far down. */
    --spare: calc(100svh - 9.67rem);
    display: grid;
    grid-template: "board masthead" auto "board title" auto "board controls" auto "board talk" 1fr / var(--board) minmax(0, 1fr);
    gap: 0.4rem 0.9rem;
    width: auto;
    max-width: 54rem;
    margin-inline: auto;
    padding: 0.5rem 0.6rem;
  }
  main { display: contents }
  .masthead { grid-area: masthead; height: auto; max-height: 2.75rem }
  .masthead > svg { width: 2rem }
  h1 { font-size: 1.05rem }
  nav button { padding-inline: 0.6rem }
  nav span { display: none }
}
