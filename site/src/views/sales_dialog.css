.sales-dialog { width: 44rem; max-width: calc(100vw - 1.5rem); }

/* In a short window the text box shrinks, and then the body scrolls, so the buttons stay in view.
   The body's padding is room for focus rings. */
.sales-dialog[open], .body, .text-box { display: flex; flex-direction: column; }
.body { overflow-y: auto; margin: -0.25rem; padding: 0.25rem; }
.text-box { min-height: 5rem; }

textarea {
  width: 100%;
  height: 13rem;
  min-height: 0;
  field-sizing: fixed;
  font: 0.85rem/1.5 ui-monospace, monospace;
  white-space: pre;
}

.report { flex: none; min-height: 1.5rem; overflow-wrap: anywhere; }
.report p, .report ul, .headers { margin-block: 0.25rem; }

.report ul, .headers {
  max-height: clamp(3.75rem, 15dvh, 7.5rem);
  overflow-y: auto;
  padding: 0.25rem 0.6rem;
  border: 1px solid var(--border);
  border-radius: var(--radius);
  list-style: none;
}

.headers { max-height: 11rem; margin-top: 0.5rem; font-size: 0.85rem; }
.header { padding-block: 0.15rem; }
.header .line { font-weight: 600; }
.header dl { display: flex; flex-wrap: wrap; gap: 0.1rem 1.1rem; margin: 0; }
.header dt, .header dd { margin: 0; }
.header dt { color: var(--muted-foreground); font-size: 0.75rem; font-weight: 400; }
.unused { display: flex; flex-basis: 100%; align-items: baseline; gap: 0.5rem; }
.unused dt { flex: none; }

footer { display: flex; flex-wrap: wrap; gap: 0.5rem; }
.cancel { margin-inline-start: auto; }
