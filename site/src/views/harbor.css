.bench {
  display: grid;
  grid-template-columns: repeat(2, minmax(0, 1fr));
  align-items: start;
  gap: 0.75rem var(--gutter);
  margin-top: 1rem;
}

@media (max-width: 760px) {
  .bench { display: flex; flex-direction: column-reverse; align-items: stretch; margin-top: 0.6rem }
}
