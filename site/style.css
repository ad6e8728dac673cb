@import "stet/look";

@palette { color: #c2431f; gray: warm }

:root {
  --font-heading: "Iowan Old Style", "Palatino Linotype", Palatino, Georgia, "Liberation Serif", serif;
  --font-size: 1rem;
  --radius: 0.7rem;
  --paper: light-dark(#f7efdc, #15201d);
  --leaf: light-dark(#fffaee, #212f2a);
  --rule: light-dark(#dccca6, #3b4f46);
}

html { background: var(--paper) }
body { background: none }
h2, h3 { font-family: var(--font-heading) }

/* Every drawing has the same ink outline, which its shapes inherit. */
.inked { fill: none; stroke: #38261d; stroke-width: 2; stroke-linecap: round; stroke-linejoin: round }
.inked.leafy { stroke: #21402f }
.shadow { fill: #24401f; opacity: 0.16; stroke: none }

/* A leaf is a slip of paper beside the board. */
.leaf {
  display: grid;
  gap: 0.6rem;
  padding: 1rem 1.1rem;
  border: 1px solid var(--rule);
  border-radius: 0.9rem;
  background: var(--leaf);
}
.leaf :is(h3, p, ul) { margin: 0 }
.leaf h3 { font-size: 1.2rem; line-height: 1.3 }

/* A name that someone gave their forest keeps its spaces, and ends in “…” after a few lines. */
.given-name {
  display: -webkit-box;
  -webkit-box-orient: vertical;
  -webkit-line-clamp: var(--lines, 5);
  overflow: hidden;
  overflow-wrap: anywhere;
  white-space: pre-wrap;
}
