.totals { display: grid; grid-template-columns: repeat(5, auto); gap: 0.75rem 1rem; margin: 0 }
.totals dt, .totals .note { color: var(--muted-foreground); font-size: 0.85rem }
.totals dd { margin: 0 }
/* The note on walls is the longest, and wraps before it takes room from the figures. */
.totals > :last-child .note { min-width: 6.5rem; contain: inline-size }
.totals .amount { font-size: 1.35rem; font-weight: 600; font-variant-numeric: tabular-nums; overflow-wrap: anywhere }

@media (max-width: 40rem) { .totals { grid-template-columns: 1fr 1fr } }
