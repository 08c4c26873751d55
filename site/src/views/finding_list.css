.findings { display: grid; flex: 1; gap: 0.75rem; align-content: start; }
h3 { display: flex; align-items: center; gap: 0.4rem; font: 600 0.9rem var(--font-sans); }
[data-severity] :global(svg), [data-severity="serious"] h3 { color: var(--tone); }

ul {
  display: flex;
  flex-wrap: wrap;
  gap: 0.25rem;
  margin: 0.35rem 0 0;
  padding: 0;
  list-style: none;
}

li {
  padding: 0.1rem 0.5rem;
  border-radius: 0.35rem;
  background: color-mix(in srgb, var(--tone) 16%, transparent);
  font-size: 0.82rem;
  overflow-wrap: anywhere;
}

.all-clear {
  display: grid;
  justify-items: center;
  gap: 0.4rem;
  padding: 2rem 1rem 0;
  text-align: center;
}

.all-clear :global(svg) { width: 2.25rem; height: 2.25rem; stroke-width: 1.5; }
.all-clear h3 { font: 500 1.25rem var(--font-heading); }
.all-clear p { color: var(--muted-foreground); font-size: 0.88rem; }

@media print { li { border: 1px solid var(--tone); } }
