.page {
  --board: clamp(22rem, min(100dvh - 7rem, 100vw - 28rem), 50rem);
  width: fit-content;
  margin-inline: auto;
  padding: 0 1rem 1.5rem;
  outline: none;
}

.masthead { display: flex; align-items: center; gap: 0.6rem; height: 4.75rem }
.masthead > svg { flex: none; width: 2.75rem }
h1 { margin: 0; font-size: 1.5rem; line-height: 1.1 }

nav { display: flex; margin-left: auto }

main {
  display: grid;
  grid-template: "board title" auto "board controls" auto "board talk" 1fr / var(--board) 23rem;
  gap: 1.1rem 2.25rem;
}

@media (max-width: 52rem) {
  .page { width: auto; max-width: 36rem; padding-inline: 0.6rem; overflow-x: clip }
  .masthead { height: 3.5rem; gap: 0.4rem }
  .masthead > svg { width: 2rem }
  h1 { font-size: 1.05rem }
  nav button { padding-inline: 0.6rem }
  main { grid-template: "title" "board" "controls" "talk" / minmax(0, 1fr); gap: 0.7rem }
}
