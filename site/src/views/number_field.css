.number-field { position: relative; }
input { width: var(--field-width); padding-inline-end: 1.3rem; }

/* A figure that can't be edited is still in use, so it isn't dimmed. */
input:disabled { opacity: 1; background: var(--muted); color: var(--foreground); }

.arrows { position: absolute; inset-block: 3px; inset-inline-end: 3px; display: none; grid-template-rows: 1fr 1fr; }
.arrows button { display: grid; place-items: center; width: 1.1rem; min-height: 0; height: auto; padding: 0; color: var(--muted-foreground); }
.arrows svg { width: 0.8rem; height: 0.8rem; }

@media not (pointer: coarse) {
  .number-field:is(:hover, :focus-within) .arrows { display: grid; }
}
