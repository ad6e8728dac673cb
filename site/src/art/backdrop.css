.backdrop { position: fixed; inset: 0; z-index: -1; width: 100%; height: 100% }
path { fill: light-dark(#4f7d63, #7fae98); opacity: 0.13 }
.sun { fill: light-dark(#e2572b, #f5ecc8); opacity: 0.16 }
