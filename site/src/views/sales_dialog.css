.sales-dialog { width: 44rem; max-width: calc(100vw - 1.5rem); }

/* In a short window the body scrolls, and the buttons stay. Its padding is room for focus rings. */
.sales-dialog[open] { display: flex; flex-direction: column; }
.body { overflow-y: auto; margin: -0.25rem; padding: 0.25rem; }

textarea {
  width: 100%;
  height: clamp(5rem, 100dvh - 36rem, 13rem);
  field-sizing: fixed;
  font: 0.85rem/1.5 ui-monospace, monospace;
  white-space: pre;
}

.report { min-height: 1.5rem; overflow-wrap: anywhere; }
.report p, .report ul { margin-block: 0.25rem; }

.report ul {
  max-height: clamp(3.75rem, 15dvh, 7.5rem);
  overflow-y: auto;
  padding: 0.25rem 0.6rem;
  border: 1px solid var(--border);
  border-radius: var(--radius);
  list-style: none;
}

footer { display: flex; flex-wrap: wrap; gap: 0.5rem; }
.cancel { margin-inline-start: auto; }
