.passage { container-type: inline-size; display: flex; align-items: center; gap: 0.4rem 1.25rem; margin-top: 0.75rem }
button { padding-inline: 0.3rem }
.bearing, .tally { display: grid; margin: 0; white-space: nowrap; line-height: 1.2 }
.tally { min-width: 6rem; text-align: end }
strong { font: 600 1.25rem / 1.2 var(--font-heading); font-variant-numeric: lining-nums }
span { font-size: 0.85rem; color: var(--muted-foreground) }
.dare { color: var(--coral-ink); font-weight: 600 }

.route { display: flex; flex: 1; gap: 0.4rem; margin: 0; padding: 0; list-style: none }

.route li {
  position: relative;
  display: flex;
  flex: 1 1 0;
  align-items: center;
  justify-content: center;
  gap: 0 0.4rem;
  margin: 0;
  padding: 0.4rem 0.2rem;
  border: 1px dashed var(--border);
  border-radius: 8px;
  color: var(--muted-foreground);
  font-size: 0.85rem;
  line-height: 1.1;
  text-align: center;
}

.route .done { border-style: solid; background: var(--card); color: var(--foreground) }
.route [aria-current] { border: 1px solid var(--sea); background: var(--sea); color: var(--sand) }
.warning { margin: 0 0 0.6rem }

@container (max-width: 72rem) {
  .route li { flex-direction: column; justify-content: start; padding-block: 0.2rem; font-size: 0.75rem }
}

@media (max-width: 760px) {
  .passage { flex-wrap: wrap; column-gap: 0.5rem; margin-top: 0.4rem }
  .tally { min-width: 0; margin-inline-start: auto }
  strong { font-size: 1.1rem }
  .route { flex-basis: 100%; order: 1; gap: 0.2rem }
  .route li { flex-basis: auto; font-size: 0.68rem }
  .warning { padding: 0.3rem 0.6rem; font-size: 0.85rem }
}

@media (forced-colors: active) {
  .route [aria-current] { outline: 2px solid Highlight }
}
