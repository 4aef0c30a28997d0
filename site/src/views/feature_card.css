.feature {
  container-type: inline-size;
  position: relative;
  padding: 0.5rem 0.6rem;
  border: 1px solid var(--border);
  border-radius: 0.7rem;
  transition: border-color 0.3s, box-shadow 0.3s, opacity 0.3s;
}
.feature.winner { border-color: var(--primary-text); box-shadow: 0 0 0 1px var(--primary-text); }
.feature.waiting { opacity: 0.55; }
.feature:has(input:focus-visible) { outline: 2px solid var(--ring); outline-offset: 2px; }

h3 { display: flex; align-items: center; justify-content: space-between; height: 1.4rem; margin: 0; font: 600 0.9rem var(--font-sans); }

svg { display: block; width: 100%; overflow: visible; cursor: ew-resize; touch-action: pan-y; user-select: none; }
text { fill: var(--muted-foreground); font-size: 10px; }
.tick { text-anchor: end; }
.label { text-anchor: middle; font-size: 9.5px; }
.grid { stroke: var(--border); }
.sale { fill: var(--price-color); opacity: 0.85; }

.well { fill: var(--muted); }
.stems .permitted { stroke: var(--primary-text); opacity: 0.45; }
.stems .forbidden { stroke: var(--input); opacity: 0.45; }
.curve { fill: none; stroke: var(--primary-text); stroke-width: 1.25; stroke-linejoin: round; }
.tip { fill: var(--primary-text); }

.threshold { color: var(--foreground); }
.threshold.forbidden { color: var(--destructive); }
.threshold line { stroke: currentColor; }
.threshold rect { fill: var(--card); stroke: currentColor; stroke-width: 1.5; }
.blade { stroke-dasharray: 3 2; }
.average { stroke-width: 2; }

.readout {
  display: grid;
  grid-template-columns: auto auto;
  justify-content: space-between;
  gap: 0 0.5rem;
  min-height: 2.4rem;
  margin: 0.15rem 0 0;
  font-size: min(0.85rem, 5cqi);
  font-variant-numeric: tabular-nums;
}
.readout > :nth-child(even) { text-align: end; }
.readout small { font-size: 0.95em; color: var(--muted-foreground); }
