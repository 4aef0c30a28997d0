@import "stet/look";

@palette { color: #2f6f4f; gray: warm }

:root {
  --font-heading: "Iowan Old Style", "Palatino Linotype", Palatino, Georgia, serif;
  --paper: light-dark(#f6f3ea, #141613);
  --bark: light-dark(#8a6f55, #8f7a63);
  --grass: light-dark(#c5d8ab, #35472f);
  --sky: light-dark(#edf5f4, #1a2426);
  --held: light-dark(#7c3aad, #c9a0f0);
  --trail: light-dark(#1d5bd0, #86b4ff);
  --cheap: oklch(0.58 0.11 215);
  --middling: oklch(0.76 0.16 120);
  --dear: oklch(0.62 0.2 35);
  --settle: cubic-bezier(0.3, 0, 0.2, 1);
}

html, body { background: var(--paper); }

main {
  display: grid;
  grid-template-columns: minmax(0, 1fr);
  gap: 0.75rem;
  max-width: 92rem;
  margin-inline: auto;
  padding: 0.9rem 1.25rem 2rem;
}

/* If the page got shorter as a setting was left, it would scroll, and the next click would miss. */
main:has(> .empty) { align-content: start; min-height: calc(100dvh + 24rem); }

/* An element's --tint, from 0 to 1, picks its color between cheap and dear. */
.tinted {
  --price-color: color-mix(
    in oklch,
    color-mix(in oklch, var(--cheap), var(--middling) calc(min(1, var(--tint) * 2.5) * 100%)),
    var(--dear) calc(max(0, (var(--tint) - 0.4) / 0.6) * 100%)
  );
}

.masthead { display: flex; flex-wrap: wrap; align-items: center; gap: 0.5rem 1rem; }
.masthead hgroup { flex: 1 1 19rem; }
.masthead h1 { font-size: 1.6rem; }
.masthead h1 svg { margin-inline-end: 0.4rem; color: var(--primary-text); }
.masthead p { margin: 0; color: var(--muted-foreground); }

.panel {
  min-width: 0;
  padding: 0.9rem 1rem;
  border: 1px solid var(--border);
  border-radius: 0.9rem;
  background: var(--card);
}

.panel h2 { margin: 0; font-size: 1.1rem; }
.panel h2 small { color: var(--muted-foreground); font: 400 0.85rem var(--font-sans); }

.stage { display: grid; grid-template-columns: minmax(0, 5fr) minmax(21rem, 2fr); gap: 0.75rem; }

.tree-panel { display: grid; align-content: end; overflow: hidden; padding: 0; background: linear-gradient(var(--sky), var(--card) 85%); }
.tree-panel .zoomable-frame { border: 0; border-radius: 0; background: none; }
.tree-panel .legend { padding: 0.45rem 1rem; border-top: 1px solid var(--border); }

.bench { padding-top: 0.1rem; }
.bench [role="tabpanel"] { margin: 0; padding: 0.5rem 0 0; }

.legend {
  display: flex;
  flex-wrap: wrap;
  justify-content: space-between;
  gap: 0.2rem 1rem;
  margin: 0;
  color: var(--muted-foreground);
  font-size: 0.8rem;
}

.footnotes { display: flex; flex-wrap: wrap; gap: 0.75rem 2.5rem; padding: 0.5rem 1rem; color: var(--muted-foreground); font-size: 0.85rem; }
.footnotes p { flex: 1 1 16rem; margin: 0; }
.footnotes .shortcuts { flex: 0 1 11rem; margin: 0; }

/* In one column, the search comes straight after the tree that it's about. */
@media (max-width: 62rem) {
  main { padding-inline: 0.75rem; }
  .stage { display: contents; }
  .errors, .footnotes { order: 1; }
}

@media (max-width: 40rem) {
  .panel:not(.tree-panel) { padding-inline: 0.7rem; }
  .footnotes .shortcuts { display: none; }
}

@media (prefers-reduced-motion: reduce) {
  *, ::before, ::after { animation: none !important; transition: none !important; }
}
