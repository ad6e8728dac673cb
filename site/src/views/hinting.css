.hint { border-color: light-dark(#1f4f8f, #7fa9e0) }
ul { display: grid; gap: 0.3rem; padding-left: 1.1rem; font-size: 0.95rem }

.suggested { opacity: 0.65 }
.subject, .evidence { fill: none; stroke: #1f4f8f; stroke-width: 5 }
.evidence { stroke-width: 3.5; stroke-dasharray: 8 8; stroke-linecap: round }
