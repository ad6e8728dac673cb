p, figure, ul { margin: 0 }
ul { display: grid; align-content: start; gap: 0.4rem; padding-left: 1.1rem }
.examples { display: grid; grid-template-columns: repeat(auto-fit, minmax(9rem, 1fr)); gap: 0.8rem }
svg { display: block; width: 100%; border-radius: 0.5rem }
figcaption { margin-top: 0.35rem; color: inherit; font-size: 0.85rem; line-height: 1.3 }
.columns { padding-top: 1rem; border-top: 1px solid var(--rule); font-size: 0.9rem }
.making { display: grid; gap: 0.5rem; padding-top: 1rem; border-top: 1px solid var(--rule) }
.making h3 { margin: 0; font-size: 1.25rem }
