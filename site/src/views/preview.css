.preview { position: sticky; top: 1rem; display: grid; gap: 1.25rem; }
.stale { opacity: 0.45; filter: grayscale(1); }

/* On a phone, the picture comes before the form and the verdict after it. */
@media (max-width: 56rem) {
  .preview { display: contents; }
  .start { order: 2; }
}
