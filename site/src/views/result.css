.verdict { display: flex; align-items: center; gap: 1rem }
h3 { margin: 0; font-size: 2.2rem; line-height: 1.1 }
p { margin: 0 }
.earnings { font-weight: 600 }

.wax {
  display: grid;
  flex: none;
  place-items: center;
  width: 5rem;
  height: 5rem;
  border-radius: 48% 52% 47% 53% / 52% 47% 53% 48%;
  background: radial-gradient(circle at 35% 30%, rgb(255 255 255 / 0.45), transparent 65%), var(--seal);
  outline: 2px dotted rgb(40 25 0 / 0.35);
  outline-offset: -9px;
  box-shadow: 0 3px 8px rgb(0 0 0 / 0.3), inset 0 -3px 4px rgb(0 0 0 / 0.2);
  color: rgb(40 25 0 / 0.7);
  font-size: 2rem;
  rotate: -9deg;
}

.wax :global(svg) { width: 2.2rem; height: 2.2rem }

@media (prefers-reduced-motion: no-preference) {
  .wax { animation: stamp 0.3s ease-in }
}

@keyframes stamp { from { scale: 2.2; opacity: 0 } }

.reckoning { display: flex; flex-wrap: wrap; gap: 0.4rem 1.75rem; margin: 0 }
dt { margin: 0; font-size: 0.85rem; color: var(--muted-foreground) }
dd { margin: 0; font: 600 1.4rem var(--font-heading); font-variant-numeric: lining-nums }
dd small { font-size: 0.9rem; font-weight: 400 }
.miss dd { color: var(--coral-ink) }

@media (max-width: 760px) {
  h3 { font-size: 1.7rem }
  .wax { width: 3.5rem; height: 3.5rem; outline-offset: -6px }
  .wax :global(svg) { width: 1.6rem; height: 1.6rem }
  .reckoning { column-gap: 0.9rem }
  dt { font-size: 0.75rem }
  dd { font-size: 1.1rem }
}

@media (forced-colors: active) {
  .wax { forced-color-adjust: none }
}
