.briefing { display: flex; align-items: center; justify-content: space-between; gap: 0.5rem 1rem; margin-block: 0.9rem }
hgroup, hgroup p { margin: 0 }
h2 { margin: 0; font-size: 1.75rem; line-height: 1.15 }
h2 span { font-size: 0.8em; font-weight: 400 }

.offers { display: flex; flex: none; gap: 0.75rem }
.today { height: auto; font-weight: 600 }
.choices { display: flex; flex: none; gap: 0.25rem }

.choices button {
  position: relative;
  display: grid;
  place-items: center;
  width: 2.4rem;
  min-width: 0;
  height: 2.7rem;
  padding: 0;
  border: 1px solid var(--border);
  border-radius: 8px;
  background: var(--card);
  color: var(--muted-foreground);
}

.choices button:hover { border-color: currentColor }
.choices button[aria-pressed="true"] { border-color: var(--sea); background: var(--sea); color: var(--sand) }
.emblem { flex: none; width: 1.6rem; height: 1.6rem }
.emblem path { fill: none; stroke: currentColor; stroke-width: 3.4; stroke-linecap: round; stroke-linejoin: round }

.earned {
  position: absolute;
  inset: -5px -4px auto auto;
  width: 15px;
  height: 15px;
  border: 2px solid var(--background);
  border-radius: 50%;
  background: var(--seal);
}

/* In high contrast a seal keeps its metal, and has its place too, so as not to rely on color. */
@media (forced-colors: active) {
  .earned {
    forced-color-adjust: none;
    box-sizing: border-box;
    width: 18px;
    height: 18px;
    border: 1px solid CanvasText;
    color: black;
    font: 700 13px / 16px sans-serif;
    text-align: center;
  }

  .earned.seal-gold::before { content: "1" / "" }
  .earned.seal-silver::before { content: "2" / "" }
  .earned.seal-bronze::before { content: "3" / "" }
}

.terms { display: flex; flex-wrap: wrap; gap: 0.2rem 1rem; margin: 0; padding: 0; list-style: none; font-weight: 500 }
.terms li { display: flex; align-items: center; gap: 0.3rem; margin: 0 }
.terms span { display: flex }
.met { color: var(--green-ink) }
.unmet { color: var(--coral-ink) }

@media (max-width: 1000px) {
  .today { width: 4.6rem; min-height: 0; padding: 0; font-size: 0.85rem; line-height: 1.1; white-space: normal }
  .today :global(svg) { display: none }
}

@media (max-width: 760px) {
  .offers { gap: 0.3rem }
  .today { width: 3.6rem; font-size: 0.8rem }
  .choices { flex: 1; gap: 2px }
  .choices .emblem { width: min(1.6rem, 90%) }
  .briefing { flex-direction: column-reverse; align-items: stretch; margin-block: 0.5rem }
  h2 { font-size: 1.25rem }
  .terms { column-gap: 0.6rem; font-size: 0.82rem }
  hgroup p { font-size: 0.85rem; line-height: 1.3 }
  .choices button { flex: 1; width: 0; height: 2.3rem; min-height: 0 }
}
