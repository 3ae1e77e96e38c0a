.shape { display: inline-flex; align-items: center; gap: 0.75rem; vertical-align: middle; font: 600 1.05rem var(--font-heading) }
.shape svg { width: 4rem; height: 3rem; border-radius: 4px; background: var(--sea) }
.shape path { fill: var(--sand); fill-rule: evenodd }
