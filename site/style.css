@import "stet/look";

@palette { color: #d9590b; gray: warm }

:root {
  --font-size: 15px;
  --radius: 8px;
}

html, body { background: light-dark(#f4f2ee, #141210); }

main { max-width: 78rem; margin-inline: auto; padding: 1.5rem clamp(0.75rem, 3vw, 1.5rem); }

.panel {
  display: grid;
  grid-template-columns: minmax(0, 1fr);
  gap: 0.875rem;
  align-content: start;
  padding: clamp(0.875rem, 2.5vw, 1.25rem);
  border: 1px solid var(--border);
  border-radius: 12px;
  background: var(--card);
}

.panel h2, .panel h3 { margin: 0; }
.panel > header { display: flex; flex-wrap: wrap; gap: 0.5rem; align-items: center; justify-content: space-between; }

.kicker { color: var(--primary-text); font-size: 0.8125rem; font-weight: 700; letter-spacing: 0.06em; text-transform: uppercase; }

/* This suits a gloved thumb. */
button.large { width: 100%; min-height: 3.25rem; font-size: 1.0625rem; font-weight: 600; }

.small-print { max-width: 46rem; margin: 0 auto; padding: 0.5rem 1rem 2rem; color: var(--muted-foreground); font-size: 0.8125rem; text-align: center; }
