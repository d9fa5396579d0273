header { grid-column: 1 / -1; display: flex; flex-wrap: wrap; gap: 0.5rem 1rem; align-items: center; }
h1 { margin: 0; font-size: 1.375rem; overflow-wrap: anywhere; }
.exits { display: flex; flex-wrap: wrap; gap: 0.5rem; max-width: 100%; }
.exits button { height: auto; max-width: 100%; white-space: normal; overflow-wrap: anywhere; }

ol { display: flex; gap: 0.25rem; margin: 0; margin-inline-start: auto; padding: 0; list-style: none; }
li { flex: auto; margin: 0; padding: 0.25rem 1rem 0 0; border-top: 4px solid var(--accent); color: var(--muted-foreground); font-size: 0.8125rem; white-space: nowrap; }
li.past { border-color: var(--input); }
li[aria-current="step"] { border-color: var(--primary); color: var(--foreground); font-weight: 700; }

@media (max-width: 56rem) {
  h1 { flex: 1 1 8rem; font-size: 1.0625rem; }
  ol { order: 1; width: 100%; }
}

@media print {
  button { display: none; }
}
