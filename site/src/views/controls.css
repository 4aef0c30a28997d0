.controls { display: flex; align-items: center; gap: 0.5rem; }

/* The label changes, and the button shouldn't move out from under the pointer. */
.next { width: 10.5rem; }
