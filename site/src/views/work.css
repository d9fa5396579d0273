.work {
  display: grid;
  grid-template-columns: minmax(0, 5fr) minmax(0, 6fr);
  gap: 1.25rem;
}

@media (max-width: 56rem) {
  .work { grid-template-columns: minmax(0, 1fr); gap: 0.75rem; }
}
