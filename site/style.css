@import "stet/look";

@palette { color: #2f6b45; gray: warm }

:root {
  --font-size: 15px;
  --font-heading: "Iowan Old Style", "Palatino Linotype", Palatino, Charter, Georgia, serif;
  --paper: light-dark(#f3f0e7, #121410);

  /* Each material has one color, in every drawing and table. */
  --soil: light-dark(#d9772f, #e8914f);
  --fill: light-dark(#3b8bb8, #62aed8);
  --rock: light-dark(#77747f, #9b98a5);
  --wall: light-dark(#bf2350, #ff6f96);
  --haul: light-dark(#e6b422, #c99c17);
  --off-site: light-dark(#7b52ab, #b796e0);
  --ground: light-dark(#5d8a4a, #84b36f);
  --sky: light-dark(#f6f9f9, #1b2022);
  --bedrock: light-dark(#d3d1d3, #3b3a40);
  --earth: light-dark(#ebe7d6, #2f3228);
  --road: light-dark(#2b2a27, #f0ede4);
}

/* The frame */

body { background: var(--paper) }
.app { max-width: 100rem; margin-inline: auto; padding: 0 1.25rem 2rem }

.masthead { display: flex; flex-wrap: wrap; gap: 0.25rem 0.6rem; align-items: center; padding-block: 0.9rem }
.masthead > svg { width: 1.6rem; height: 1.6rem; color: var(--primary-text) }
.masthead h1 { margin: 0; font-size: 1.4rem }
.masthead > p { margin: 0 0 0 0.5rem; color: var(--muted-foreground) }
.toolbar { display: flex; gap: 0.15rem; margin-left: auto }

main, .entries, .results { display: grid; grid-template-columns: minmax(0, 1fr); gap: 1rem; align-content: start }

/* Warnings come and go above the profile as its road is dragged, so the scrolling holds on to it. */
.app:has(.grip:active) :is(.masthead, .unread-road, .answer, .entries) { overflow-anchor: none }

/* On a wide screen the entries stay beside whichever result is being read. */
@media screen and (min-width: 70rem) {
  main { grid-template-columns: 28.5rem minmax(0, 1fr); align-items: start }
  .answer, .results { grid-column: 2 }
  .entries { position: sticky; top: 1rem; grid-area: 1 / 1 / span 2; max-height: calc(100dvh - 2rem); overflow-y: auto; scrollbar-width: thin }
}

.sheet {
  display: flex;
  flex-direction: column;
  gap: 0.9rem;
  min-width: 0;
  padding: 1.1rem 1.25rem;
  border: 1px solid var(--border);
  border-radius: 0.75rem;
  background: var(--card);
}

.sheet > header:not(.verdict) { display: flex; flex-wrap: wrap; gap: 0.4rem; align-items: center }
.sheet > header:not(.verdict) h2 { margin: 0 auto 0 0; font-size: 1.15rem }
.hint { margin: 0; color: var(--muted-foreground); font-size: 0.85rem }

/* Legends */

.legend { display: flex; flex-wrap: wrap; gap: 0.1rem 1.2rem; justify-content: center }
.swatch { display: inline-block; width: 0.7em; height: 0.7em; margin-right: 0.45em; border-radius: 2px; print-color-adjust: exact }
.swatch.soil { background: var(--soil) }
.swatch.fill { background: var(--fill) }
.swatch.rock { background: var(--rock) }
.swatch.wall { background: var(--wall) }
.swatch.haul { background: var(--haul) }
.swatch.off-site { background: var(--off-site) }

/* Tables */

.stations table { table-layout: fixed; min-width: 0 }
.stations :is(th, td) { height: auto; min-width: 0; padding: 0.1rem 0.12rem }
.stations th { padding-block: 0.3rem; font-size: 0.78rem; white-space: normal }
.stations th:nth-child(1) { width: 17.5% }
.stations th:nth-child(2) { width: 20% }
.stations th:is(:nth-child(3), :nth-child(4)) { width: 12.3% }
.stations th:last-child { width: 2.1rem }
.stations td input { width: 100%; height: 1.9rem; min-height: 0; padding-inline: 0.3rem; text-align: end; font-variant-numeric: tabular-nums; appearance: textfield }
.stations input::-webkit-inner-spin-button { display: none }

/* Columns are as wide as their contents, so that the last one isn't pushed out of sight. */
.results table { table-layout: auto; min-width: 0 !important; font-variant-numeric: tabular-nums }
.results :is(th, td) { width: auto !important; height: auto; max-width: none; padding: 0.3rem 0.45rem; white-space: nowrap }
.results th, .results th * { white-space: normal }
.quantities :is(th, td) { padding-inline: 0.2rem }
.hauls :is(th, td):first-child { width: 1% !important }
.hauls tr.lit { --row-background: var(--selected) }
.haul-number { display: inline-block; min-width: 1.5rem; border-radius: 1rem; background: var(--secondary); font-size: 0.85rem; font-weight: 600; text-align: center }

/* Drawings */

#sketch { display: grid; gap: 0.35rem; margin: 0 }
.chart { display: block; width: 100%; font-size: 12px; font-variant-numeric: tabular-nums }
.axes line { stroke: var(--foreground); stroke-opacity: 0.09 }
.axes text { fill: var(--muted-foreground) }

polygon.earth { fill: var(--earth) }
polygon.bedrock { fill: var(--bedrock) }
polygon.soil { fill: var(--soil) }
polygon.rock { fill: var(--rock) }
polygon.fill { fill: var(--fill) }
polyline { fill: none; stroke-linejoin: round }
polyline.ground { stroke: var(--ground); stroke-width: 2; stroke-linecap: round }
polyline.bank { stroke: var(--road); stroke-width: 1 }
polyline.road { stroke: var(--road); stroke-width: 3.5 }
polyline.wall { stroke: var(--wall); stroke-width: 5 }

/* Phones and paper */

@media screen and (max-width: 40rem) {
  .app { padding-inline: 0.5rem }
  .sheet { padding-inline: 0.75rem }
  .masthead > p { margin-left: 0 }
  .toolbar { flex: 1 0 100%; justify-content: space-between }
  .toolbar button > span { position: absolute; width: 1px; overflow: hidden; clip-path: inset(50%) }
  .sheet.stations { padding-inline: 0.15rem }
  .stations > :is(header, .hint) { padding-inline: 0.6rem }
  .stations > div { margin-inline: 0; padding-inline: 0 }
  .stations > header h2 { flex-basis: 100% }
  .stations :is(th, td) { padding-inline: 1px }
  .stations th:last-child { width: 1.9rem }
  .stations td:last-child { padding-inline: 0 }
  .stations td input { padding-inline: 1px; font-size: min(16px, 4.2vw) }
  .results :is(th, td), .results th * { padding-inline: 0.12rem; font-size: 0.75rem }
  .results th svg, .hauls :is(th, td):nth-child(5) { display: none }

  /* Nine columns don't fit, so each station has a line for the road, and one for its volumes. */
  .quantities :is(table, thead, tbody) { display: block }
  .quantities tr { display: grid; grid-template-columns: repeat(4, 1fr) 1.15fr }
  .quantities tr:not([aria-hidden]) { height: auto; padding-block: 0.2rem; border-bottom: 1px solid var(--border) }
  .quantities tr:not([aria-hidden]) > * { min-width: 0; padding-block: 0.1rem; border: 0; background: none; box-shadow: none }
  .quantities tr > :nth-child(-n + 4) { font-weight: 650 }
  .quantities tr > :nth-child(5) { grid-column: 1 }
}

@media print {
  body { background: none }
  .app { padding: 0 }
  .app button:not(th *) { display: none }
  main, .entries, .results { display: block }
  .sheet { padding: 0 0 1.5rem; border: 0; break-inside: avoid }
}
