.sales { font-size: 0.85rem; }
.sales :global(:is(td, th)) { height: auto; padding-block: 0.25rem; }

.pages { font-size: 0.8rem; }

.held { background: color-mix(in oklab, var(--held) 14%, var(--card)); color: var(--held); }
