.controls {
  position: sticky;
  top: 0;
  z-index: 2;
  display: flex;
  flex-wrap: wrap;
  align-items: center;
  gap: 0.4rem 0.5rem;
  margin-block: -0.4rem;
  padding-block: 0.4rem;
  background: var(--paper);
}

/* The label changes, and the button shouldn't move out from under the pointer. */
.next { width: 10.5rem; }
.play { width: 5.75rem; }

.caption { display: grid; flex: 1 1 20rem; margin: 0 0 0 0.5rem; line-height: 1.3; }
.caption strong { color: var(--primary-text); font-size: 0.8rem; }

.held-error { display: none; flex-basis: 100%; margin: 0; font-size: 0.85rem; line-height: 1.3; }
.held-error b { color: var(--held); font-variant-numeric: tabular-nums; }

@media (max-width: 62rem) {
  .held-error { display: block; }
}

/* There's room for the longest caption, so that the tree doesn't jump at each step. */
@media (max-width: 40rem) {
  .next { flex: 1; }
  .caption { align-content: start; min-height: 4.4rem; margin: 0; font-size: 0.85rem; }
}
