.errors { display: flex; flex-direction: column; justify-content: space-between; gap: 0.5rem; }

.held { --line: var(--held); }
.growing { --line: var(--primary-text); }

dl { display: grid; grid-template-columns: 1fr 1fr; gap: 0.75rem; margin: 0; }
dl > div { padding-inline-start: 0.6rem; border-inline-start: 3px solid var(--line); }
dt, .change { color: var(--muted-foreground); font-size: 0.8rem; font-weight: 400; }
dd { margin: 0; }
.amount { color: var(--line); font-size: 1.5rem; font-weight: 700; font-variant-numeric: tabular-nums; line-height: 1.2; }

.judgment { display: flex; flex-wrap: wrap; gap: 0 0.5rem; margin: 0; color: var(--muted-foreground); font-size: 0.8rem; }
.judgment b { color: var(--held); font-variant-numeric: tabular-nums; }

svg { display: block; width: 100%; cursor: pointer; }
text { fill: var(--muted-foreground); font-size: 10.5px; }
.tick { text-anchor: end; }
.phase { text-anchor: middle; }
.grid { stroke: var(--border); }
.pruning { fill: var(--muted); }

polyline { fill: none; stroke: var(--line); stroke-width: 2.25; stroke-linejoin: round; }
.ahead { opacity: 0.22; }
.now { fill: var(--line); stroke: var(--card); stroke-width: 1.5; }
.lowest { fill: none; stroke: var(--held); stroke-width: 1.5; }

/* The thumb lines up with the step that it's under. */
input { display: block; width: calc(85.5% + 1rem); margin: 0 0 0 calc(12.2% - 0.5rem); }

.lowest-button { height: auto; min-height: 1.9rem; padding-inline: 0.4rem; white-space: normal; }
.lowest-button :global(svg) { color: var(--held); }
