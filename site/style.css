@import "stet/look";

@palette { color: #c2431f; gray: warm }

/* Every drawing has the same ink outline, which its shapes inherit. */
.inked { fill: none; stroke: #38261d; stroke-width: 2; stroke-linecap: round; stroke-linejoin: round }
.inked.leafy { stroke: #21402f }
.shadow { fill: #24401f; opacity: 0.16; stroke: none }
