.preview { border-radius: var(--radius); background: var(--muted) }
.preview > div { display: flex; flex-wrap: wrap; justify-content: space-between; gap: 0.3rem 1rem; padding: 0.7rem 0.9rem }
.preview > div + div { border-block-start: 1px solid var(--border) }
