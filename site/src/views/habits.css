.habits { display: grid; gap: var(--gutter) }
.habit { display: grid; align-content: center; gap: 0.4rem }
h3, p { margin: 0 }
h3 { font-size: 1.15rem; font-style: italic; font-weight: 400 }
.answer { font: 600 1.6rem / 1.2 var(--font-heading) }
.answer.clear { color: var(--coral-ink) }
