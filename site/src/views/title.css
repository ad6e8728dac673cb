.title { grid-area: title; display: grid; gap: 0.6rem }
hgroup p { margin: 0; color: var(--primary-text); font-size: 0.75rem; font-weight: 700; letter-spacing: 0.1em; text-transform: uppercase }
h2 { margin: 0; font-size: 2.2rem; line-height: 1.1 }
h2.given-name { line-height: 1.25 }

.tally { display: flex; align-items: center; gap: 0 0.6rem }
.tally.unknown { visibility: hidden }
.tally div { display: flex; gap: 0.1rem }
.tally p { margin: 0; font-weight: 600; white-space: nowrap }
.tally svg { width: 1.9rem; transition: filter 0.3s, opacity 0.3s }
.tally .missing { filter: grayscale(1); opacity: 0.3 }

@media (max-width: 52rem), (orientation: landscape) and (max-height: 30rem) {
  .title { grid-template-columns: 1fr auto; align-items: end; padding-inline: 0.3rem }
  h2 { font-size: 1.4rem }

  /* A name's first line is no taller than a size's, and it has as many more as fit in `--spare`,
     the room below the tools. The tangent turns a ratio of lengths into a number, and the height
     is for a browser that gets that wrong. */
  h2.given-name {
    --lines: max(1, 1 + round(down, tan(atan2(var(--spare), 1.75rem)), 1));
    max-height: calc(1.75rem + max(0px, var(--spare)));
    margin-block: -0.075em;
  }
  hgroup:has(.given-name) { min-width: 0 }
  hgroup:has(.given-name) p { overflow: hidden; text-overflow: ellipsis; white-space: nowrap }

  .tally { flex-direction: column; align-items: end; font-size: 0.85rem }
  .tally svg { width: 1.2rem }
}
