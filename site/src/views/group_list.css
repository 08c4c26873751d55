ul {
  display: grid;
  grid-template-columns: repeat(auto-fill, minmax(min(24rem, 100%), 1fr));
  align-items: start;
  gap: 0.75rem 2rem;
  margin: 0;
  padding: 0;
  list-style: none;
  outline: none;
}

li {
  display: grid;
  grid-template-columns: minmax(0, 1fr) auto auto auto;
  align-items: center;
  gap: 0.4rem;
  margin: 0;
}

li > div { display: grid; line-height: 1.25; overflow-wrap: anywhere; }
b { font-weight: 600; }
small { color: var(--muted-foreground); font-size: 0.8rem; }
