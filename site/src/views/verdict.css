.verdict { display: flex; flex-wrap: wrap; gap: 1rem 2rem; justify-content: space-between; align-items: start }
.verdict p { margin: 0 }
.eyebrow { color: var(--primary-text); font-size: 0.8rem; font-weight: 650; letter-spacing: 0.06em; text-transform: uppercase }
.eyebrow.held { color: var(--warning); text-transform: none; letter-spacing: 0 }
h2 { margin: 0; color: var(--muted-foreground); font: 400 1rem var(--font-sans) }
h2 strong { margin-right: 0.3rem; color: var(--foreground); font: 600 2.6rem/1.2 var(--font-heading); font-variant-numeric: lining-nums tabular-nums }

.height-controls { display: grid; flex: 0 1 20rem; grid-template-columns: 1fr auto; gap: 0.5rem; align-items: end }
.slider { display: flex; grid-column: 1 / -1; gap: 0.5rem; align-items: center; white-space: nowrap }
.slider input { flex: 1; min-width: 0 }

.totals { display: grid; grid-template-columns: repeat(5, auto); gap: 0.75rem 1rem; margin: 0 }
.totals dt, .totals .note { color: var(--muted-foreground); font-size: 0.85rem }
.totals dd { margin: 0 }
/* The note on walls is the longest, and wraps before it takes room from the figures. */
.totals > :last-child .note { min-width: 6.5rem; contain: inline-size }
.totals .amount { font-size: 1.35rem; font-weight: 600; font-variant-numeric: tabular-nums; overflow-wrap: anywhere }

.caution { display: flex; gap: 0.45rem; margin: 0; font-size: 0.9rem }
.caution + .caution { margin-top: -0.6rem }
.caution svg { flex: none; margin-top: 0.2em }
.wall-warning { color: var(--wall); font-weight: 600 }
.long-banks, .grade-warning { color: var(--warning) }

@media (max-width: 40rem) {
  .height-controls { flex-grow: 1 }
  .totals { grid-template-columns: 1fr 1fr }
}

@media print { .height-controls { display: none } }
