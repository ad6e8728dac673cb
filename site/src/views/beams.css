.beam { color: #55703f }
.passing_fox { color: #1f4f8f }
.oncoming_fox { color: #c62f22 }
rect { fill: #fffbe0; opacity: 0.55 }
line { stroke: currentColor; stroke-width: 5; stroke-dasharray: 0 12.5; stroke-linecap: round }
circle { fill: currentColor; stroke: #fff; stroke-width: 2.5 }
.no_fox circle { display: none }
