@import "stet/look";

@palette { color: #16566f }

:root {
  --background: light-dark(#faf5e8, #0e1f29);
  --foreground: light-dark(#17303d, #efe7d3);
  --muted-foreground: light-dark(#52626a, #a5b5b9);
  --card: light-dark(#fffdf8, #152b37);
  --muted: light-dark(#f2ead6, #18303c);
  --accent: light-dark(#f2ead6, #18303c);
  --secondary: light-dark(#f2ead6, #18303c);
  --popover: var(--card);
  --primary-text: light-dark(#16566f, #8fcbe0);
  --border: light-dark(#d9cdb2, #2c4552);
  --input: light-dark(#857c68, #748b96);
  --font-heading: "Iowan Old Style", "Palatino Linotype", Palatino, Georgia, "Liberation Serif", serif;
  --sea: #16566f;
  --sand: #eed69c;
  --green-ink: light-dark(#2c6a3a, #9ad08a);
  --coral-ink: light-dark(#b23a22, #ff9c85);
  --font-size: 15px;
  --spacing: 4.75px;
  --gutter: 1.5rem;
}

h2, h3 { font-family: var(--font-heading) }

/* In a short window the desk narrows, so that the charts and the tools still fit on one screen. */
.desk {
  box-sizing: border-box;
  width: min(100%, clamp(62rem, (100dvh - var(--beside-charts, 19rem)) * 8 / 3, 110rem));
  margin-inline: auto;
  padding: 0.75rem var(--gutter) 1rem;
}

.desk:has(.passage) { --beside-charts: 23rem }

.masthead {
  display: flex;
  align-items: center;
  gap: 0 0.5rem;
  padding-bottom: 0.4rem;
  border-bottom: 3px double var(--border);
}

.masthead h1 { margin: 0 auto 0 0; font-size: 1.6rem; font-style: italic }
.masthead [role="tablist"] { flex: none; margin-inline-end: 0.5rem; border: 0; box-shadow: none }

.seal-gold { --seal: #e5b23a }
.seal-silver { --seal: #b4bfc7 }
.seal-bronze { --seal: #c9834e }
.seal-none { --seal: #7fb5ba }

@media (max-width: 760px) {
  :root { --gutter: 0.75rem; --spacing: 4.25px; --font-size: 14px }
  .desk { padding-top: 0.25rem }
  .masthead h1 { font-size: 1.2rem; line-height: 1 }
}
