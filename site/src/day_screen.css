hgroup .likely { margin-block: 0.375rem; font-size: var(--text-lg, 1.125rem) }
