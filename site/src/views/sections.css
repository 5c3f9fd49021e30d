.sections { display: grid; grid-template-columns: repeat(auto-fill, minmax(min(17rem, 100%), 1fr)); gap: 1.25rem 1rem; margin: 0; padding: 0; list-style: none }
.section { margin: 0; break-inside: avoid }
h3 { display: flex; justify-content: space-between; align-items: baseline; margin: 0 0 0.3rem; font-size: 0.95rem }
h3 small { font-size: 0.8rem; font-weight: 400 }
.section > svg { display: block; width: 100%; border: 1px solid var(--border); border-radius: 0.5rem; background: var(--sky) }
.walled > svg { border-color: var(--wall) }

.areas { display: flex; flex-wrap: wrap; gap: 0 0.8rem; margin: 0.4rem 0 0.1rem; font-size: 0.85rem; font-weight: 550 }
.road-height { margin: 0; font-size: 0.8rem }
.stake { display: flex; gap: 0.3rem; align-items: center; margin: 0; color: var(--muted-foreground); font-size: 0.8rem }
.needs-wall { color: var(--wall); font-weight: 650 }
.long { color: var(--warning) }

.centre-line { stroke: var(--muted-foreground); stroke-width: 0.6; stroke-dasharray: 8 3 1 3 }
