.meters { display: grid; grid-template-columns: repeat(3, minmax(0, 1fr)); gap: clamp(0.75rem, 2vw, 1.5rem); margin: 0; padding: 0; list-style: none; }
.meter { display: grid; gap: 0.25rem; align-content: start; margin: 0; }
.name { font-weight: 600; }
.figure { color: var(--muted-foreground); font-variant-numeric: tabular-nums; }
.figure b { color: var(--foreground); font-size: 1.375rem; }
small { color: var(--muted-foreground); }

.track { height: 0.625rem; border-radius: 1rem; background: var(--accent); overflow: hidden; }
.fill { display: block; height: 100%; background: var(--success-mark); transition: width 0.45s; }
.over .fill { background: var(--destructive-fill); }
.over b, .over .name { color: var(--destructive); }
