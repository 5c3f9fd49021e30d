.curve { stroke: var(--road); stroke-width: 2.2; pointer-events: none }
.balance-line { stroke: var(--road); stroke-width: 1; stroke-dasharray: 5 4; pointer-events: none }
.off-site { stroke: var(--off-site); stroke-width: 6; stroke-linecap: round }
.off-site.lit { stroke-width: 11 }

.band polygon { fill: var(--haul); fill-opacity: 0.45; stroke: var(--card); stroke-width: 1.2 }
.band:nth-of-type(odd) polygon { fill-opacity: 0.3 }
.band.lit polygon { fill-opacity: 0.9 }
.band text { fill: var(--foreground); font-weight: 600; pointer-events: none }

/* The labels of a very large total may need more than the margin. */
.mass { overflow: visible }
