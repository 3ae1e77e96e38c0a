figure { margin: 0 }
svg { display: block; width: 100%; height: auto }
figcaption { display: flex; justify-content: center; gap: 1.5rem }
text { fill: var(--muted-foreground); font-size: 11px }
circle { stroke: currentColor; stroke-width: 2.2; fill: currentColor }

.ruling { stroke: var(--border) }
.ruling.level { stroke: var(--foreground) }
.fit { stroke: currentColor; stroke-width: 1.5; stroke-dasharray: 5 4 }
.solid { color: light-dark(#94650f, #e5b23a) }
.hollow { color: light-dark(#176f85, #6fcad0) }
.hollow circle { fill: var(--card) }

@media (max-width: 500px) {
  text { font-size: 15px }
}
