.report { fill: #fffdf6; stroke: #38261d; stroke-width: 2; stroke-linejoin: round }
.report.fled { fill: #c62f22 }
.report text { fill: #38261d; stroke: none; font: 700 24px var(--font-sans); text-anchor: middle }
.report.fled text { fill: #fff }

.pencil { fill: none; stroke: #62784a; stroke-width: 6; stroke-linecap: round; stroke-linejoin: round }
.pencil.fox { fill: #fbe0c3; stroke: #cf4d22; stroke-width: 4.5 }
