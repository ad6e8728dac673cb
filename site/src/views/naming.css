.naming { display: flex; align-items: center; gap: 0.6rem; padding-left: 0.3rem }
input { flex: 1; min-width: 0; border-color: var(--rule); background: var(--leaf) }
