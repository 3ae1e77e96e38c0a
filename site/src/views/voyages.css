strong { font: 600 1.05rem var(--font-heading); font-variant-numeric: lining-nums }
