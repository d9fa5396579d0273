.controls { display: flex; flex-wrap: wrap; gap: 0.5rem 1rem; align-items: center; }
button { min-width: 7.5rem; }
input { flex: 1 1 8rem; width: auto; }
.caption { flex: 0 1 17.5rem; font-weight: 500; font-variant-numeric: tabular-nums; }
