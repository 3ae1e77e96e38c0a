.summary { display: grid; gap: 1rem; margin-top: 1rem }
hgroup, h2, h3, p { margin: 0 }

.banner {
  display: flex;
  flex-wrap: wrap;
  align-items: center;
  gap: 0.5rem 1.25rem;
  padding: 1.1rem 1.75rem;
  border-radius: 10px;
  outline: 1px solid rgb(238 214 156 / 0.45);
  outline-offset: -6px;
  background: radial-gradient(circle at 12% 0, #1f7289, transparent 60%), #12475c;
  color: #fdf4da;
  font-family: var(--font-heading);
  font-variant-numeric: lining-nums;
}

.banner p { color: var(--sand); font-style: italic }
h2 { font-size: 3rem; line-height: 1 }
.score { margin-inline-start: auto; text-align: end }
.total strong { color: #fdf4da; font-size: 2rem; font-style: normal; line-height: 1.1 }

.banner .dare {
  flex-basis: 100%;
  padding-top: 0.4rem;
  border-top: 1px solid rgb(238 214 156 / 0.3);
  color: inherit;
  font-size: 1.25em;
  text-align: center;
}

.insignia {
  display: grid;
  align-content: center;
  justify-items: center;
  gap: 3px;
  width: 3.4rem;
  height: 4.8rem;
  border-radius: 1.7rem 1.7rem 4px 4px;
  background: #0b2c3a;
  color: #e5b23a;
}

.insignia :global(svg) { width: 1.6rem; height: 1.6rem }
.insignia span { width: 100%; height: 5px; background: currentColor }

.legs { display: grid; grid-template-columns: repeat(3, minmax(0, 1fr)); gap: 1rem; margin: 0; padding: 0; list-style: none }
.leg { display: grid; margin: 0; overflow: hidden; border: 1px solid var(--border); border-radius: 10px; background: var(--card) }

/* The columns are always equal, which keeps the model and the land at one scale. */
.pair { display: grid; grid-template-columns: repeat(2, minmax(0, 1fr)); align-items: center; background: var(--sea) }
.pair svg { display: block; width: 100%; height: auto }
path { fill: none; stroke-linejoin: round }
.shelf { stroke: #1f7289; stroke-width: 10 }
.shallows { stroke: #52b0ad; stroke-width: 4 }
.land { fill: var(--sand); fill-rule: evenodd; stroke: #fdf4da; stroke-width: 0.8 }
.model .land { fill: #8bb660 }
text { fill: white; font: italic 9px var(--font-heading); paint-order: stroke; stroke: var(--sea); stroke-width: 2 }

.account { display: grid; grid-template: "name points" "miss seal" / 1fr auto; align-items: baseline; padding: 0.5rem 0.8rem 0.6rem }
h3 { grid-area: name; font-size: 1.15rem }
.miss { grid-area: miss }
.points { grid-area: points; justify-self: end; font: 600 1.15rem var(--font-heading); font-variant-numeric: lining-nums }
.points small { font-weight: 400 }
.seal { grid-area: seal; justify-self: end; color: var(--muted-foreground) }

.seal:not(.seal-none)::before {
  content: "";
  display: inline-block;
  width: 0.9em;
  height: 0.9em;
  margin-inline-end: 0.35em;
  border-radius: 50%;
  background: var(--seal);
  box-shadow: inset 0 -1px 2px rgb(0 0 0 / 0.3);
  vertical-align: -0.1em;
}

.offers { display: flex; flex-wrap: wrap; justify-content: center; gap: 0.5rem }

@media (max-width: 900px) {
  .legs { grid-template-columns: repeat(2, minmax(0, 1fr)) }
}

/* A phone has a row for each leg, so that the whole voyage fits in one picture of its screen. */
@media (max-width: 560px) {
  .summary { gap: 0.5rem; margin-top: 0.5rem }
  .banner { column-gap: 0.6rem; padding: 0.8rem 0.9rem; font-size: 0.85rem }
  .insignia { gap: 2px; width: 2.3rem; height: 3.6rem }
  .insignia :global(svg) { width: 1.1rem; height: 1.1rem }
  .insignia span { height: 4px }
  h2 { font-size: 1.8rem }
  .total strong { font-size: 1.3rem }
  .legs { grid-template-columns: minmax(0, 1fr); gap: 0.35rem }
  .leg { grid-template-columns: minmax(0, 1fr) min(8.6rem, 40%) }
  .account { grid-template: "name" "miss" "seal" "points"; align-content: center; padding: 0.2rem 0.6rem; font-size: 0.9rem; line-height: 1.3 }
  h3, .points { font-size: 1rem }
  .points, .seal { justify-self: start }
  text { font-size: 12px }
  .offers > :global(*) { flex: 1 0 40% }
}

@media (forced-colors: active) {
  .insignia span { background: CanvasText }
  .seal:not(.seal-none)::before { forced-color-adjust: none }
}
