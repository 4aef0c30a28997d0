svg { display: block; width: 100%; }

.moves { transition: transform 0.7s var(--settle); }

.branch {
  fill: none;
  stroke: var(--bark);
  stroke-linecap: round;
  transition: d 0.7s var(--settle), opacity 0.7s, stroke 0.3s;
}
.branch.hidden { opacity: 0; }

.branch.trail { stroke: var(--trail); }

.house { color: var(--card); font-size: 14px; pointer-events: none; }
.house > circle { fill: var(--trail); stroke: var(--card); stroke-width: 2; }
.house :global(svg) { width: 14px; height: 14px; }

.soil { fill: var(--grass); }

.dot { fill: var(--price-color); pointer-events: none; }

.joint { animation: appear 0.7s both; text-anchor: middle; font-size: 11px; }
.joint text { fill: var(--foreground); }

.leaf circle {
  fill: color-mix(in oklab, var(--price-color) 20%, var(--card));
  stroke: color-mix(in oklab, var(--price-color) 70%, var(--card));
}
.leaf text {
  font-size: 12px;
  font-weight: 700;
  paint-order: stroke;
  stroke: var(--card);
  stroke-width: 3px;
}

.fork rect { fill: var(--card); stroke: var(--bark); }

.joint { outline: none; cursor: pointer; }
.joint:is(:hover, [aria-pressed="true"]) :is(circle, rect) { stroke: var(--primary-text); stroke-width: 2.5; vector-effect: non-scaling-stroke; }
.joint:focus-visible :is(circle, rect) { stroke: var(--ring); stroke-width: 4; }

.joint.searched circle { animation: throb 0.6s ease-in-out infinite alternate; }

.ramp {
  display: inline-block;
  width: 5rem;
  height: 0.55rem;
  margin-inline: 0.4rem;
  border-radius: 1rem;
  background: linear-gradient(to right in oklch, var(--cheap), var(--middling), var(--dear));
}

@keyframes appear { from { opacity: 0; } }
@keyframes throb { to { stroke-width: 8; stroke-opacity: 0.4; } }
