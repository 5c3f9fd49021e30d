.caution { display: flex; gap: 0.45rem; margin: 0; font-size: 0.9rem }
.caution + .caution { margin-top: -0.6rem }
.caution svg { flex: none; margin-top: 0.2em }
.wall-warning { color: var(--wall); font-weight: 600 }
.long-banks, .grade-warning { color: var(--warning) }
