.records { --background: var(--card); grid-column: 1 / -1; }
.records :global(td.prose-cell) { max-width: 28rem; white-space: normal; overflow-wrap: anywhere; }

.figures { display: grid; grid-template-columns: repeat(auto-fit, minmax(8.5rem, 1fr)); gap: 1rem; margin: 0; }
dd { margin: 0; font-size: 0.8125rem; }
.value { font-size: 1.375rem; font-weight: 650; }
