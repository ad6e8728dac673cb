.workshop { grid-area: talk; display: grid; align-content: start; gap: 0.8rem; outline: none }
.workshop > .muted { margin: 0; padding: 0 1.1rem; font-size: 0.9rem }
