.logbook { display: grid; grid-template-columns: minmax(0, 1fr); gap: 1.1rem; margin-top: 0.9rem }
.findings { display: grid; grid-template-columns: repeat(auto-fit, minmax(min(22rem, 100%), 1fr)); gap: var(--gutter) }
hgroup, p { margin: 0 }
h2 { margin: 0; font-size: 1.75rem; line-height: 1.15 }
