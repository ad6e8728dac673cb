.scroll { width: min(54rem, 100vw - 1rem); max-width: none; background: var(--paper) }
.contents { display: grid; gap: 0.9rem }
header { display: flex; align-items: center; justify-content: space-between }
h2 { margin: 0; font-size: 1.7rem }
