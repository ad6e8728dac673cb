<svg xmlns="http://www.w3.org/2000/svg" viewBox="-27 -32 54 54">
  <path fill="#e2572b" d="M-25 5l6-11-1-23 14 12H6l14-12-1 23 6 11Q15 16 0 19-15 16-25 5z"/>
  <path fill="#fff6e3" d="M-25 5Q-9 0 0 13 9 0 25 5 15 16 0 19-15 16-25 5z"/>
  <path fill="none" stroke="#38261d" stroke-width="3" stroke-linecap="round" d="M-13-3q4 5 8 1M13-3q-4 5-8 1M-2 13h4"/>
</svg>
