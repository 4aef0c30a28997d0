.sales { font-size: 0.85rem; }
.sales :global(:is(td, th)) { height: auto; padding-block: 0.25rem; }
.sales :global(td.wrap) { min-width: 0; overflow-wrap: anywhere; }
.sales :global(tr) { --row-background: var(--card); }

@media (min-width: 40.01rem) {
  .sales :global(:is(td, th)) { padding-inline: 0.4rem; }
}

/* With dates or addresses there are up to 13 columns, which only fit a small laptop like this. */
@media (min-width: 40.01rem) and (max-width: 78rem) {
  .detailed :global(:is(td, th)) { padding-inline: 0.25rem; font-size: 0.75rem; }
  .detailed :global(th:not([aria-sort$="ending"]) svg) { display: none; }
  .detailed .badge { margin-inline: 0; font-size: inherit; }
}

.pages { font-size: 0.8rem; }

.held { background: color-mix(in oklab, var(--held) 14%, var(--card)); color: var(--held); }

@media (max-width: 40rem) {
  :is(.all, .detailed) :global(td) { padding-block: 0; }
  .comparables:not(.detailed) :global(:is(td, th)) { padding-inline: 0.3rem; font-size: 0.78rem; }
  .comparables :global(th:not([aria-sort$="ending"]) svg) { display: none; }
}
