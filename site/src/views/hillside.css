/* A stroke of the face's own color hides the seams between faces. */
.face { --paint: color-mix(in oklab, var(--tone), black var(--shade)); fill: var(--paint); stroke: var(--paint); stroke-width: 0.7; stroke-linejoin: round }
.face[data-surface=grass] { --tone: light-dark(#b3cf92, #4a6540) }
.face[data-surface=soil] { --tone: var(--soil) }
.face[data-surface=rock] { --tone: var(--rock) }
.face[data-surface=fill] { --tone: var(--fill) }
.face[data-surface=wall] { --tone: var(--wall) }
.face[data-surface=road] { --tone: light-dark(#f6f1e2, #d5cfbd) }
.face[data-surface=earth] { --tone: light-dark(#dccfb0, #453d2f) }

.station-line { stroke: #000; stroke-opacity: 0.18 }
.station-name { fill: var(--muted-foreground) }
.fir { fill: light-dark(#55905c, #33703f) }
.fir.shaded { fill: light-dark(#356846, #1f4b2d) }

.arrow { --tone: #ffd447; --outline: #4a3a08 }
.arrow.off-site { --tone: #c4a3f0; --outline: #3d2463 }
.arrow.rock { --tone: #d5d3da; --outline: #37353d }
.arrow path { fill: none; stroke-linecap: round }
.arrow .outline { stroke: var(--outline) }
.arrow .shaft { stroke: var(--tone) }
.arrow polygon { fill: var(--tone); stroke: var(--outline); stroke-linejoin: round }
.hillside:has(.lit) .arrow:not(.lit) { opacity: 0.2 }

@media (prefers-reduced-motion: no-preference) {
  .arrow { transition: opacity 120ms }
  .arrow.lit .shaft { stroke-dasharray: 12 12; animation: flow 500ms linear infinite }
}

@keyframes flow { to { stroke-dashoffset: -24 } }
