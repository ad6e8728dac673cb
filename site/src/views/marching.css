.gliding { scale: var(--size) }
.speech :is(rect, path) { fill: #fffdf6; stroke: #38261d; stroke-width: 2; stroke-linejoin: round }
.speech text { fill: #38261d; font: italic 600 19px var(--font-heading); text-anchor: middle }

.runaway.north { --away: 0 -260px }
.runaway.east { --away: 260px 0 }
.runaway.south { --away: 0 260px }
.runaway.west { --away: -260px 0 }
.bolt { opacity: 0 }

@media (prefers-reduced-motion: no-preference) {
  .walker { transition: translate 0.7s linear }
  .gliding { animation: glide 0.7s linear }
  .speech { animation: appear 0.25s }
  .bob { animation: bob 0.175s ease-in-out infinite alternate }
  .bob :global(.leg) {
    transform-box: fill-box;
    transform-origin: top;
    animation: swing 0.35s ease-in-out infinite alternate;
  }
  .bob :global(.foot) { animation: bob 0.35s ease-in-out infinite alternate }
  .bob :global(.other) { animation-direction: alternate-reverse }
  .bob :global(.tail) { animation: swing 0.7s ease-in-out infinite alternate }
  .bolt { animation: bolt 1.7s ease-in }
  .bolt :global(.inked) { animation: swing 0.11s infinite alternate }
}

@keyframes appear { from { opacity: 0 } }
@keyframes glide { from { translate: var(--from) } }
@keyframes bob { to { translate: 0 -3.5px } }
@keyframes swing { from { rotate: -12deg } to { rotate: 12deg } }
@keyframes bolt {
  0%, 24% { translate: 0 0; scale: 1; opacity: 1 }
  12% { translate: 0 -22px; scale: 1.25 }
  80% { opacity: 1 }
  100% { translate: var(--away); opacity: 0 }
}
