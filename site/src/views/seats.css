form { display: grid; gap: 0.75rem; max-width: none; }
.support { gap: 0.5rem; }
.faults { margin: 0; color: var(--destructive); font-weight: 500; }

.seats { --background: var(--card); }
