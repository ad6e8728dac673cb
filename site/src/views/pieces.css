.grass { fill: light-dark(#cfdf9f, #a9c48e) }
.grass.shaded { fill: light-dark(#c3d792, #9dba83) }
.tuft { fill: none; stroke: #5f8a42; opacity: 0.35; stroke-width: 1.6; stroke-linecap: round }

.patch { fill: #fffbe8; opacity: 0.55 }
.fled .patch { fill: #fbc4b0; opacity: 0.85 }
.sign { translate: 27px -26px }
@media (max-width: 32rem) { .sign { translate: 23px -23px; scale: 1.3 } }

.verdict { fill: #2c7a4b; stroke: #fff; stroke-width: 2 }
.verdict.doubts { fill: #9a6200 }
.verdict.objects { fill: #6b2fa8 }
.objects .patch { stroke: #6b2fa8; stroke-width: 4; opacity: 0.9 }
.verdict path { fill: none; stroke-width: 3; stroke-linecap: round; stroke-linejoin: round }

.carpet { fill: #fdeaa8; stroke: #c9962b; stroke-width: 2.5; stroke-linejoin: round }
.pair :global(.inked) { scale: 0.92 }
.pair :global(.inked .inked) { scale: 1 }
