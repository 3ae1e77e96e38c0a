/* The columns are always equal, which keeps the two charts at one scale on the screen. */
.charts {
  position: relative;
  display: grid;
  grid-template-columns: repeat(2, minmax(0, 1fr));
  gap: 0.5rem var(--gutter);
}

figure { position: relative; margin: 0; user-select: none; -webkit-user-select: none }

figcaption {
  display: flex;
  align-items: baseline;
  justify-content: space-between;
  margin: 0 0 0.3rem;
  font: italic 0.95rem var(--font-heading);
  color: var(--muted-foreground);
}

figcaption strong { font: 600 1.05rem var(--font-heading); color: var(--foreground) }

figure canvas {
  display: block;
  width: 100%;
  height: auto;
  border-radius: 6px;
  background: var(--sea);
  box-shadow: 0 10px 24px -14px rgb(10 40 55 / 0.8);
}

#water { cursor: crosshair; touch-action: none }

@media (max-width: 760px) and (orientation: portrait) {
  .charts { grid-template-columns: minmax(0, 1fr) }
}
