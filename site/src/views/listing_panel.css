.listing { display: grid; grid-template-columns: 18rem minmax(0, 4fr) minmax(31rem, 5fr); gap: 1rem 2rem; min-height: 17rem; }

.invitation { grid-column: span 2; display: grid; place-content: center; justify-items: center; gap: 0.5rem; margin: 0; border-radius: 0.7rem; padding: 1rem; background: var(--muted); text-align: center; }
.invitation :global(svg) { width: 2rem; height: 2rem; }

h3 { margin: 0 0 0.3rem; font: 600 0.85rem var(--font-sans); }

.path { margin: 0; padding: 0; list-style: none; font-size: 0.85rem; }
.path li {
  position: relative;
  display: grid;
  grid-template-columns: minmax(0, 1fr) auto;
  column-gap: 1rem;
  margin: 0 0 0 0.3rem;
  padding: 0.3rem 0 0.3rem 0.9rem;
  border-inline-start: 2px solid var(--trail);
  animation: arrive 0.4s both;
}
.path li::before { content: ""; position: absolute; top: 0.62rem; left: -0.36rem; width: 0.6rem; height: 0.6rem; border-radius: 50%; background: var(--trail); }
.path :global(.sides) { grid-column: 1 / -1; margin: 0; }
.path em { color: var(--trail); font-style: normal; font-weight: 600; }
.path b { font-weight: 400; font-variant-numeric: tabular-nums; }
.path li:last-child b { font-weight: 700; }
.path + p { margin-block: 0.5rem; font-size: 0.85rem; }

.outcome, .verdict { display: grid; grid-template-columns: minmax(0, 1fr); align-content: start; gap: 0.5rem; }
.verdict { animation: arrive 0.5s both; }
.verdict p { margin: 0; font-size: 0.85rem; }
.summary { display: flex; flex-wrap: wrap; align-items: end; gap: 0.2rem 1.25rem; }
.summary small { display: block; color: inherit; font-size: inherit; font-weight: 600; }
.summary strong { color: var(--trail); font-size: 2rem; line-height: 1.1; }
.terms { display: block; }
.basis { flex: 1 1 14rem; }

/* With dates or addresses, the comparables don't fit beside the path, so they get a row of the panel. */
.outcome.detailed { display: contents; }
.full-width { grid-column: 1 / -1; }

@keyframes arrive { from { opacity: 0; translate: 0 0.4rem; } }

@media (max-width: 72rem) {
  .listing { grid-template-columns: 18rem minmax(0, 1fr); }
  .invitation { grid-column: auto; }
  .outcome, .verdict { grid-column: 1 / -1; }
}

@media (max-width: 40rem) {
  .listing { grid-template-columns: minmax(0, 1fr); }
}
