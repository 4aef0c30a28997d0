.sales { font-size: 0.85rem; }
.sales :global(:is(td, th)) { height: auto; padding-block: 0.25rem; }
.sales :global(td.wrap) { min-width: 0; overflow-wrap: anywhere; }
.sales :global(tr) { --row-background: var(--card); }

@media (min-width: 40.01rem) {
  .sales :global(:is(td, th)) { padding-inline: 0.4rem; }
}

.pages { font-size: 0.8rem; }

.held { background: color-mix(in oklab, var(--held) 14%, var(--card)); color: var(--held); }

@media (max-width: 40rem) {
  .all :global(td) { padding-block: 0; }
  .comparables :global(:is(td, th)) { padding-inline: 0.3rem; font-size: 0.78rem; }
  .comparables :global(th:not([aria-sort$="ending"]) svg) { display: none; }
}
