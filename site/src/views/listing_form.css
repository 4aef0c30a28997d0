form { display: grid; grid-template-columns: repeat(2, minmax(0, 1fr)); align-content: start; gap: 0.6rem; }
label { margin: 0; font-size: 0.85rem; }
input, select { width: 100%; }
input:user-invalid { border-color: var(--destructive); }
button, small { grid-column: 1 / -1; width: 100%; margin: 0; }
