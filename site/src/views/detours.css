.detours { display: flex; flex-wrap: wrap; margin: auto -0.5rem -0.5rem; }
.detours:empty { display: none; }
.detours button { padding-inline: 0.5rem; color: var(--muted-foreground); font-size: 0.875rem; }
.sheet { display: grid; gap: 0.875rem; }
