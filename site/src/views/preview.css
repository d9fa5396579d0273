.preview { position: sticky; top: 1rem; display: grid; gap: 1.25rem; }
.stale { opacity: 0.45; filter: grayscale(1); }
.ghost { white-space: normal; overflow-wrap: anywhere; }
.buttons { display: flex; flex-wrap: wrap; gap: 0.75rem; }
.buttons button { flex: 1 1 12rem; }

/* On a phone, the picture comes before the form and the verdict after it. */
@media (max-width: 56rem) {
  .preview { display: contents; }
  .start { order: 2; }
}
