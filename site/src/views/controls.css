.controls { grid-area: controls; display: grid; gap: 0.4rem }
.tools, .actions, .sizes { display: grid; grid-auto-flow: column; grid-auto-columns: minmax(0, 1fr); gap: 0.4rem }
button { padding-inline: 0.25rem; gap: 0.3rem }

.tools button { min-height: 3rem }
:is(.tools, .sizes) button { border: 1px solid var(--rule); background: var(--leaf); color: inherit }
:is(.tools, .sizes) button[aria-pressed=true] {
  border-color: var(--primary);
  box-shadow: inset 0 0 0 1px var(--primary);
  background: light-dark(#fdeaa8, #4a3a22);
}
.tools svg { flex: none; width: 1.9rem; height: 1.9rem }

/* On a phone, this brings the ending up into view. */
@media (max-width: 52rem) { .tools.finished { display: none } }

@media (orientation: landscape) and (max-height: 30rem) and (max-width: 44rem) {
  button { gap: 0.15rem; font-size: 0.8rem }
  .tools svg { width: 1.3rem; height: 1.3rem }
}

/* On a phone, this makes room for the name, so that the appraisal stays in view. */
@media (max-width: 52rem), (orientation: landscape) and (max-height: 30rem) {
  .drafting { gap: 0.2rem }
  .drafting button { min-height: 2.25rem; padding-block: 0 }
}
@media (orientation: landscape) and (max-height: 30rem) { .drafting button { min-height: 2rem } }
