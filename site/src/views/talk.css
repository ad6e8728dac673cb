.talk { grid-area: talk; display: grid; align-content: start; gap: 1.25rem; outline: none }
.statement { grid-template-columns: 5rem 1fr; align-items: center }
.story {
  margin: 0;
  padding: 0 1.1rem;
  color: light-dark(#4a4034, #c9d3c8);
  font: italic 1.15rem / 1.45 var(--font-heading);
}
.legend p { display: flex; align-items: center; gap: 0.5rem }
.legend svg { flex: none; width: 5.5rem; height: 2rem }
.legend p:first-child svg { height: 2.75rem }
.legend p:last-of-type { margin-bottom: 0.5rem }
.legend, .muted { font-size: 0.9rem }
