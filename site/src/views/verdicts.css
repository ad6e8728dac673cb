.verdicts { display: grid; gap: 0.3rem; line-height: 1.3 }
p { display: flex; align-items: center; gap: 0.5rem; margin: 0 }
svg { flex: none; width: 1.6rem }
