form { display: grid; gap: 0.75rem; max-width: none; }
.support { display: grid; grid-template-columns: repeat(auto-fit, minmax(6.25rem, 1fr)); gap: 0.5rem; }
.support :global(input) { min-height: 2.75rem; font-size: 1.125rem; font-weight: 600; }
.faults { margin: 0; color: var(--destructive); font-weight: 500; }

.seats { --background: var(--card); }
