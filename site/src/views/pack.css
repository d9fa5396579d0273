.checks { display: grid; gap: 0.5rem; }

.check {
  display: flex;
  gap: 0.875rem;
  align-items: center;
  padding: 0.875rem;
  border: 1px solid var(--input);
  border-radius: 10px;
  font-size: 1.0625rem;
  font-weight: 400;
  cursor: pointer;
}

.check:has(:checked) { border-color: var(--success-mark); background: var(--success-soft); }
.check input { flex: none; width: 1.625rem; height: 1.625rem; margin: 0; }
.words { display: flex; flex: 1; gap: 0.875rem; align-items: center; min-width: 0; }
.jack { font-size: 1.5rem; }
.moves { display: grid; flex: 1; gap: 0.125rem; }
.sum { color: var(--muted-foreground); font-size: 0.9375rem; }
.picture { flex: none; width: clamp(4rem, 9vw, 7.5rem); }
