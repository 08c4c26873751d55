.portraits { display: grid; gap: 0; margin: 0; padding: 0; list-style: none; }

.portraits > :global(li) {
  border-width: 1px 0 0;
  border-color: color-mix(in srgb, var(--border) 60%, transparent);
  border-radius: 0;
  padding-inline: 0;
}

.portrait {
  display: flex;
  flex: 1;
  align-items: center;
  gap: 0.5rem;
  min-width: 0;
  min-height: 2.4rem;
}

time {
  flex: none;
  width: 2.6rem;
  color: var(--muted-foreground);
  font-variant-numeric: tabular-nums;
}

.words { display: grid; flex: 1; min-width: 0; line-height: 1.25; overflow-wrap: anywhere; }
b { font-weight: 600; }
small { color: var(--muted-foreground); font-size: 0.8rem; }
.is-dropped b { color: var(--muted-foreground); text-decoration: line-through; }
.badge { flex: none; }

.need {
  flex: none;
  background: none;
  color: var(--muted-foreground);
  font-size: 0.8rem;
  font-weight: 400;
}

.need span { width: 3.4rem; text-align: left; }
.need[aria-pressed="true"] { color: var(--primary-text); }
.need[aria-pressed="true"] :global(svg) { fill: currentColor; }
