.what-if {
  display: grid;
  grid-template-columns: minmax(0, 1fr);
  gap: 0.6rem;
  padding-bottom: 0.75rem;
  border-bottom: 1px solid var(--border);
}

h2 { display: flex; flex-wrap: wrap; align-items: center; gap: 0.2rem 0.5rem; }
h2 > span { width: 100%; }
select { flex: 1; width: 0; font: inherit; font-size: 1.1rem; }
output { color: var(--primary-text); font-weight: 700; }

/* The slider lies over the strip, which stands in for its track. */
input, .strip { grid-area: 2 / 1; }

input {
  z-index: 1;
  width: 100%;
  height: 1.75rem;
  margin: 0;
  padding: 0;
  border: 0;
  background: none;
  box-shadow: none;
  appearance: none;
  cursor: ew-resize;
}

input::-webkit-slider-runnable-track { height: auto; background: none; }
input::-moz-range-track { background: none; }

input::-webkit-slider-thumb {
  width: 1.4rem;
  height: 1.4rem;
  margin: 0;
  border: 3px solid var(--foreground);
  border-radius: 50%;
  background: var(--card);
  appearance: none;
}

input::-moz-range-thumb {
  box-sizing: border-box;
  width: 1.4rem;
  height: 1.4rem;
  border: 3px solid var(--foreground);
  border-radius: 50%;
  background: var(--card);
}

.strip {
  display: flex;
  gap: 1px;
  align-self: center;
  height: 0.6rem;
  margin: 0 0.3rem;
  overflow: hidden;
  border-radius: 0.3rem;
}

.strip i { flex: 1; background: var(--tone); }

.thresholds {
  display: grid;
  gap: 0.1rem;
  margin: 0;
  padding: 0;
  color: var(--muted-foreground);
  font-size: 0.85rem;
  list-style: none;
}

.thresholds li::before {
  content: "";
  display: inline-block;
  width: 0.55rem;
  height: 0.55rem;
  margin-right: 0.45rem;
  border-radius: 2px;
  background: var(--tone);
}

b { color: var(--foreground); font-weight: 600; }
