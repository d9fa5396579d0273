.setup {
  display: grid;
  grid-template-columns: minmax(0, 5fr) minmax(0, 7fr);
  gap: 1.25rem;
  align-items: start;
}

hgroup, .alert { grid-column: 1 / -1; }
h1 + p { max-width: 46rem; font-size: 1.0625rem; }
h1 { font-size: clamp(1.6rem, 4vw, 2.25rem); letter-spacing: -0.02em; }
h3 { font-size: 0.8125rem; color: var(--muted-foreground); text-transform: uppercase; letter-spacing: 0.05em; }

.form { display: grid; gap: 1.25rem; }
.fields { display: grid; grid-auto-flow: column; grid-auto-columns: minmax(0, 1fr); gap: 0.75rem; }
label { align-content: end; }
select { width: 100%; min-width: 0; }

@media (max-width: 56rem) {
  .setup { grid-template-columns: minmax(0, 1fr); }
  .form { order: 1; }
}
