textarea { min-height: 11rem; max-height: 50vh; font-family: var(--font-mono, monospace) }
