.verdict { display: flex; flex-wrap: wrap; gap: 1rem 2rem; justify-content: space-between; align-items: start }
.verdict p { margin: 0 }
.eyebrow { color: var(--primary-text); font-size: 0.8rem; font-weight: 650; letter-spacing: 0.06em; text-transform: uppercase }
.eyebrow.held { color: var(--warning); text-transform: none; letter-spacing: 0 }
h2 { margin: 0; color: var(--muted-foreground); font: 400 1rem var(--font-sans) }
h2 strong { margin-right: 0.3rem; color: var(--foreground); font: 600 2.6rem/1.2 var(--font-heading); font-variant-numeric: lining-nums tabular-nums }
