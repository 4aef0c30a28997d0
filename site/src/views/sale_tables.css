.sales { font-size: 0.85rem; }
.sales :global(:is(td, th)) { height: auto; padding-block: 0.25rem; }
.sales :global(tr) { --row-background: var(--card); }

.pages { font-size: 0.8rem; }

.held { background: color-mix(in oklab, var(--held) 14%, var(--card)); color: var(--held); }

@media (max-width: 40rem) {
  .all :global(td) { padding-block: 0; }
  .comparables :global(:is(td, th)) { padding-inline: 0.3rem; font-size: 0.78rem; }
  .comparables :global(th:not([aria-sort$="ending"]) svg) { display: none; }
}
