label { align-content: start; min-width: 0; }
input { min-width: 0; width: 100%; font-variant-numeric: tabular-nums; }
.problem { color: var(--destructive); font-weight: 500; }

.plate-rows { display: grid; gap: 0.5rem; outline: none; }
.plate-rows > button { justify-self: start; }
.plate-row { display: grid; grid-template-columns: 1fr 1fr 2.5rem; gap: 0.75rem; align-items: start; }
.plate-row .caption { display: none; }
.headings { font-weight: 500; }
