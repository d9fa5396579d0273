.work {
  display: grid;
  grid-template-columns: minmax(0, 5fr) minmax(0, 6fr);
  gap: 1.25rem;
}

header { grid-column: 1 / -1; display: flex; flex-wrap: wrap; gap: 0.5rem 1.25rem; align-items: center; }
h1 { font-size: 1.375rem; overflow-wrap: anywhere; }

@media (max-width: 56rem) {
  .work { grid-template-columns: minmax(0, 1fr); gap: 0.75rem; }
}
