@import "stet/look";

@palette { color: #d9590b; gray: warm }

:root {
  --font-size: 15px;
  --radius: 8px;
}

body { background: var(--sidebar); }

main { max-width: 78rem; margin-inline: auto; padding: 1.5rem clamp(0.75rem, 3vw, 1.5rem); }

.panel {
  display: grid;
  grid-template-columns: minmax(0, 1fr);
  gap: 0.875rem;
  align-content: start;
  padding: clamp(0.875rem, 2.5vw, 1.25rem);
  border: 1px solid var(--border);
  border-radius: 12px;
  background: var(--card);
}

.panel > header { display: flex; flex-wrap: wrap; gap: 0.5rem; align-items: center; justify-content: space-between; }
