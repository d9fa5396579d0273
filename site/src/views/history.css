.chart { position: relative; height: 17rem; padding-inline-start: 4.5rem; }
.level { position: absolute; left: 0; width: 4.25rem; translate: 0 -50%; color: var(--muted-foreground); font-size: 0.8125rem; line-height: 1.2; }
svg { display: block; width: 100%; height: 100%; overflow: visible; }

path { fill: none; stroke-linejoin: round; vector-effect: non-scaling-stroke; }
.guide { stroke: var(--input); stroke-dasharray: 4 4; }
.trace { stroke: var(--series); stroke-width: 2; }
.trace.dashed { stroke-dasharray: 6 4; }
.halt { --series: color-mix(in srgb, var(--destructive-fill) 30%, transparent); stroke: var(--series); stroke-width: 8; }

.legend { display: flex; flex-wrap: wrap; gap: 0.25rem 1rem; justify-content: center; margin-top: 0.5rem; font-size: 0.875rem; }
.legend span::before { content: ""; display: inline-block; width: 1.25rem; margin-inline-end: 0.375rem; border-top: 3px solid var(--series); vertical-align: middle; }
.legend .dashed::before { border-top-style: dashed; }
.legend .halt::before { width: 0.5rem; border-top-width: 1rem; }

.series-0 { --series: var(--chart-1); }
.series-1 { --series: var(--chart-2); }
.series-2 { --series: var(--chart-3); }
.series-3 { --series: var(--chart-4); }
.series-4 { --series: var(--chart-5); }
.series-5 { --series: var(--chart-6); }
.series-6 { --series: var(--chart-7); }
.series-7 { --series: var(--chart-8); }
