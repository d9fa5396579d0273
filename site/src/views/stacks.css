.stacks { grid-column: 1 / -1; }

ul { display: grid; grid-template-columns: repeat(auto-fit, minmax(9rem, 1fr)); gap: 0.75rem; margin: 0; padding: 0; list-style: none; }
li { display: grid; gap: 0.375rem; align-content: start; margin: 0; padding: 0.625rem; border-radius: 10px; background: var(--muted); break-inside: avoid; }
.title { display: flex; flex-wrap: wrap; gap: 0 0.5rem; align-items: baseline; justify-content: space-between; }
.gap { color: var(--muted-foreground); font-size: 0.8125rem; }
.loose { color: var(--warning); font-weight: 700; }
.total { font-size: 0.875rem; font-variant-numeric: tabular-nums; text-align: center; }

.truck { display: flex; flex-wrap: wrap; gap: 0.375rem; align-items: center; }
.pile { padding: 0.125rem 0.5rem; border-radius: 4px; background: var(--plate); color: #14181d; font-size: 0.875rem; font-weight: 600; white-space: nowrap; }
.none-left { background: none; box-shadow: inset 0 0 0 1px var(--plate); color: var(--muted-foreground); }

.stack-picture { display: block; width: 100%; max-height: 7.5rem; }
.deck { fill: light-dark(#3d5566, #7391a6); }
.cribbing { fill: #b98b56; }
.plate { fill: var(--plate); stroke: #14181d; stroke-width: 0.6; }
text { fill: #14181d; font-size: 11px; font-weight: 700; text-anchor: middle; }

.plate-0 { --plate: #8fbce6; }
.plate-1 { --plate: #93d1a8; }
.plate-2 { --plate: #f5d36b; }
.plate-3 { --plate: #f2a08c; }
.plate-4 { --plate: #c5aeea; }
.plate-5 { --plate: #c3c9cf; }
