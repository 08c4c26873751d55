.halves {
  display: grid;
  grid-template-columns: repeat(auto-fit, minmax(min(24rem, 100%), 1fr));
  gap: 1rem;
}

ul { display: grid; gap: 0.5rem; margin: 0; padding: 0; list-style: none; outline: none; }

li, form {
  display: grid;
  grid-template-columns: minmax(0, 1fr) auto;
  align-items: center;
  gap: 0.5rem;
  margin: 0;
}

input { min-width: 0; width: 100%; }
.trip-row { grid-template-columns: minmax(0, 1fr) 5rem auto; overflow-wrap: anywhere; }
.trip-row :global(svg) { margin: 0 0.5rem; color: var(--muted-foreground); }
