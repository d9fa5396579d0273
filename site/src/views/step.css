.step { display: flex; flex-direction: column; border-top: 5px solid var(--primary); gap: 1rem; }
.halted { border-color: var(--destructive-fill); background: var(--destructive-soft); }

.dial { display: flex; align-items: center; margin: 0; padding: 0.75rem 0.5rem; border-radius: 10px; background: #1d2126; color: #f3f4f6; }
.dial div { flex: 1; text-align: center; }
.dial dt { color: #b5bbc4; font-size: 0.8125rem; }
.dial dd { margin: 0; font-size: 1.25rem; font-weight: 600; font-variant-numeric: tabular-nums; }
.dial .stop dd { color: #ffc43d; font-size: clamp(2rem, 5vw, 3rem); line-height: 1.1; }
