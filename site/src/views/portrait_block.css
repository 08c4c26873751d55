.figures {
  display: grid;
  grid-template-columns: repeat(auto-fit, minmax(8.5rem, 1fr));
  gap: 0.5rem;
  margin: 0;
}

.figures > div {
  padding: 0.6rem 0.8rem;
  border-radius: 0.6rem;
  background: color-mix(in srgb, var(--primary) 6%, transparent);
}

dt { color: var(--muted-foreground); font-size: 0.8rem; font-weight: 400; }
dd { display: flex; flex-wrap: wrap; align-items: baseline; gap: 0 0.6rem; margin: 0; }
dd b { font: 500 1.6rem var(--font-heading); }
dd small { color: var(--muted-foreground); }

.halves {
  display: grid;
  grid-template-columns: repeat(auto-fit, minmax(min(26rem, 100%), 1fr));
  align-items: start;
  gap: 1.5rem 2.5rem;
}
