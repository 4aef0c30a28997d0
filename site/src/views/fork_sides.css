.sides { margin: 0.3rem 0 0; padding: 0; border: 0; font-size: 0.85rem; }
summary { width: fit-content; padding-block: 0.2rem; color: var(--muted-foreground); font-weight: 400; }
.sides > div { margin: 0.3rem 0 0; }

/* A long list is cut through the middle of a row, which shows that it scrolls. */
ul { display: flex; flex-wrap: wrap; gap: 0.25rem; max-height: 9.6rem; overflow-y: auto; margin: 0.15rem 0 0; padding: 0; list-style: none; }
li { margin: 0; padding: 0 0.4rem; border-radius: 0.3rem; background: var(--muted); overflow-wrap: anywhere; }
