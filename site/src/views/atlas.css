h3 { margin: 0; font-size: 1.25rem }
h3 small { margin-left: 0.4rem; color: var(--muted-foreground); font: 0.85rem var(--font-sans) }

.choices { display: grid; grid-template-columns: repeat(5, minmax(0, 1fr)); gap: 0.5rem }
@media (max-width: 40rem) { .choices { grid-template-columns: repeat(3, minmax(0, 1fr)) } }

.choice {
  position: relative;
  display: grid;
  align-content: start;
  justify-content: stretch;
  justify-items: center;
  gap: 0.35rem;
  padding: 0.6rem 0.3rem;
  border: 1px solid var(--rule);
  border-radius: 0.7rem;
  background: var(--leaf);
  color: inherit;
  font-size: 0.8rem;
  line-height: 1.2;
  text-align: center;
  text-decoration: none;
  cursor: pointer;
}
.choice:hover, .choice[aria-current] { border-color: var(--primary) }
.choice[aria-current] { background: light-dark(#fdeaa8, #4a3a22) }
strong { font: 700 1.1rem var(--font-heading) }
.unfinished strong { font-size: 0.95rem }

.thumbnail { width: 4rem; padding: 0.2rem; border-radius: 0.4rem; background: #bcd38b }
.tree { fill: #2f6b50 }
circle { fill: #fffdf6 }
circle.fled { fill: #c62f22 }

.seal {
  position: absolute;
  inset: 0.35rem 0.35rem auto auto;
  display: grid;
  padding: 0.25rem;
  border-radius: 0.3rem;
  background: #c62f22;
  color: #fff;
  font-size: 1rem;
  rotate: 8deg;
}
