.naming { display: flex; align-items: center; gap: 0.6rem; padding-left: 0.3rem }
input { flex: 1; min-width: 0; border-color: var(--rule); background: var(--leaf) }

@media (max-width: 52rem), (orientation: landscape) and (max-height: 30rem) {
  input { min-height: 2rem; padding-block: 0 }
}
