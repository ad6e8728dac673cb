.workshop { grid-area: talk; display: grid; align-content: start; gap: 0.8rem; outline: none }
.workshop > .muted { margin: 0; padding: 0 1.1rem; font-size: 0.9rem }
.ready { border-color: #c9962b; background: light-dark(#fdf0c2, #3a3220) }
.row:empty { display: none }

.replaced { opacity: 0.3; filter: grayscale(1) }
.another :global(.carpet) { fill: #a9cbf5; stroke: #1f4f8f; stroke-width: 5; stroke-dasharray: 12 7 }
.unreached { fill: none; stroke: #6b2fa8; stroke-width: 6; stroke-dasharray: 12 10; stroke-linecap: round }

/* On a phone, this keeps all of the verdict in view along with the board. */
@media (max-width: 52rem), (orientation: landscape) and (max-height: 30rem) {
  .workshop .appraisal { gap: 0.35rem; padding-block: 0.6rem }
  .appraisal p { font-size: 0.9rem }
}
