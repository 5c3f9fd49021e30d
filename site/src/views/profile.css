.grip { cursor: ns-resize }
.grip polyline { stroke: transparent; stroke-width: 22 }
.grip circle { fill: var(--card); stroke: var(--road); stroke-width: 2 }
.grip:hover circle { fill: var(--selected) }
.grip path { fill: none; stroke: var(--road); stroke-width: 1.8; stroke-linecap: round; stroke-linejoin: round }

.break line { stroke: var(--muted-foreground); stroke-dasharray: 3 3 }
.break circle { fill: var(--card); stroke: var(--road); stroke-width: 2 }
.leg-grade { fill: var(--foreground); stroke: var(--card); stroke-width: 4; paint-order: stroke }

/* A finger that moves on the chart has to drag the road, and not scroll the page. */
.profile { touch-action: pinch-zoom; user-select: none }

@media print { .grip { display: none } }
