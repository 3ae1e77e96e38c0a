.bench {
  display: grid;
  grid-template-columns: repeat(2, minmax(0, 1fr));
  align-items: start;
  gap: 0.75rem var(--gutter);
  margin-top: 1rem;

  /* If this shrank during the pour, a page that was scrolled would jump. */
  min-height: 6rem;
}

.controls { display: flex; flex-wrap: wrap; align-items: center; justify-content: space-between; gap: 0.6rem }
.finish { flex: 1 1 4rem }
.onward { display: flex; flex: 1 0 100%; flex-wrap: wrap; gap: 0.5rem }
p { margin: 0.4rem 0 0 }
.pouring { margin: 0; font: italic 1.4rem var(--font-heading) }

.refusal {
  padding: 0.4rem 0.75rem;
  border-radius: 6px;
  background: color-mix(in srgb, var(--coral-ink) 12%, var(--card));
  color: var(--coral-ink);
}

@media (max-width: 760px) {
  .bench { grid-template-columns: minmax(0, 1fr); align-content: start; min-height: 9.5rem; margin-top: 0.6rem }
  .pouring { font-size: 1.1rem }
}
