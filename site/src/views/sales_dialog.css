.sales-dialog { width: 44rem; max-width: calc(100vw - 1.5rem); }

/* In a short window the text box shrinks, and then the body scrolls, so the buttons stay in view.
   The body's padding is room for focus rings. */
.sales-dialog[open], .body, .text-box { display: flex; flex-direction: column; }
.body { overflow-y: auto; margin: -0.25rem; padding: 0.25rem; }
.text-box { min-height: 5rem; }

textarea {
  width: 100%;
  height: 13rem;
  min-height: 0;
  field-sizing: fixed;
  font: 0.85rem/1.5 ui-monospace, monospace;
  white-space: pre;
}

.report { flex: none; min-height: 1.5rem; overflow-wrap: anywhere; }
.report p, .report ul { margin-block: 0.25rem; }

.report ul {
  max-height: clamp(3.75rem, 15dvh, 7.5rem);
  overflow-y: auto;
  padding: 0.25rem 0.6rem;
  border: 1px solid var(--border);
  border-radius: var(--radius);
  list-style: none;
}

footer { display: flex; flex-wrap: wrap; gap: 0.5rem; }
.cancel { margin-inline-start: auto; }
