.sales-dialog { width: 44rem; max-width: calc(100vw - 1.5rem); }

textarea {
  width: 100%;
  height: 13rem;
  field-sizing: fixed;
  font: 0.85rem/1.5 ui-monospace, monospace;
  white-space: pre;
}

.report { min-height: 1.5rem; overflow-wrap: anywhere; }
.report p, .report ul { margin-block: 0.25rem; }

footer { display: flex; flex-wrap: wrap; gap: 0.5rem; }
.cancel { margin-inline-start: auto; }
