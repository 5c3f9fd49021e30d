@import "stet/look";

@palette { color: #2f6b45; gray: warm }

:root {
  --font-size: 15px;
  --font-heading: "Iowan Old Style", "Palatino Linotype", Palatino, Charter, Georgia, serif;
  --paper: light-dark(#f3f0e7, #161815);

  /* Each material has one color, in every drawing and table. */
  --soil: light-dark(#d9772f, #e8914f);
  --fill: light-dark(#3b8bb8, #62aed8);
  --rock: light-dark(#77747f, #9b98a5);
  --wall: light-dark(#bf2350, #ff6f96);
  --ground: light-dark(#5d8a4a, #84b36f);
  --earth: light-dark(#ebe7d6, #2a2d25);
  --road: light-dark(#2b2a27, #f0ede4);
}

body { background: var(--paper) }

.app { max-width: 100rem; margin-inline: auto; padding: 0 1.25rem 2rem }

.masthead { display: flex; flex-wrap: wrap; gap: 0.25rem 0.6rem; align-items: center; padding-block: 0.9rem }
.masthead > svg { width: 1.6rem; height: 1.6rem; color: var(--primary-text) }
.masthead h1 { margin: 0; font-size: 1.4rem }
.masthead > p { margin: 0 0 0 0.5rem; color: var(--muted-foreground) }

.sheet {
  display: flex;
  flex-direction: column;
  gap: 0.9rem;
  min-width: 0;
  padding: 1.1rem 1.25rem;
  border: 1px solid var(--border);
  border-radius: 0.75rem;
  background: var(--card);
}

.swatch { display: inline-block; width: 0.7em; height: 0.7em; margin-right: 0.45em; border-radius: 2px; print-color-adjust: exact }
.swatch.soil { background: var(--soil) }
.swatch.fill { background: var(--fill) }
.swatch.rock { background: var(--rock) }
.swatch.wall { background: var(--wall) }
.swatch.truck { background: var(--road) }
