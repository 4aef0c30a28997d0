.settings { display: flex; flex-wrap: wrap; align-items: center; gap: 0.4rem 0.9rem; --field-width: 4.2rem; }

label { display: flex; align-items: center; gap: 0.45rem; font-size: 0.85rem; white-space: nowrap; }
select { width: auto; }
button { margin-inline-start: -0.6rem; }

.dated { --field-width: 5rem; }
.dated input[type="month"] { width: 11.5rem; }

/* This keeps its room while it's empty, so that the buttons below don't move from under a click. */
.limited { flex: 1 1 20rem; align-content: center; min-height: 2lh; margin: 0; font-size: 0.8rem; line-height: 1.25; }

.trend { flex-basis: 100%; margin: 0; color: var(--muted-foreground); font-size: 0.8rem; line-height: 1.25; }

/* While it's empty it takes no row, but stays where a screen reader is listening to it. */
.trend:empty { position: absolute; }

@media (max-width: 62rem) {
  .limited { order: 1; }
}
