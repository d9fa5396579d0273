form { display: grid; gap: 0.75rem; max-width: none; }
.gauges { gap: 1.25rem 0.5rem; margin-bottom: 0.5rem; }
.gauges.many { grid-template-columns: repeat(auto-fit, minmax(4.75rem, 1fr)); }
.many :global(.input .muted) { display: none; }
.gauge { display: grid; grid-template-columns: minmax(0, 1fr); gap: 0.5rem; align-content: space-between; }
/* This suits a gloved thumb. */
.same { flex-direction: column; gap: 0; height: auto; min-height: 3.5rem; padding: 0.25rem; line-height: 1.25; }
.same b { font-size: 1.0625rem; font-variant-numeric: tabular-nums; }
.moved :global(.caption) { color: var(--primary-text); font-weight: 700; }
.moved :global(.input) { border-color: var(--primary); box-shadow: 0 0 0 1px var(--primary); }

.pretend { display: flex; flex-wrap: wrap; gap: 0.5rem; align-items: center; padding: 0.5rem 0.75rem; border: 1px dashed var(--warning-mark); border-radius: 10px; background: var(--warning-soft); }
.pretend span { flex: 1 0 9rem; color: var(--warning); font-weight: 600; }
.pretend button { border: 1px solid var(--warning-mark); background: var(--card); }

@media (max-width: 34rem) {
  .pretend span { flex-basis: 100%; }
}
