header {
  display: flex;
  flex-wrap: wrap;
  align-items: end;
  justify-content: space-between;
  gap: 0.75rem;
}

hgroup { display: flex; flex-wrap: wrap; align-items: baseline; gap: 0 1rem; }
h1 { font-size: 2.1rem; font-weight: 500; overflow-wrap: anywhere; }

.eyebrow {
  width: 100%;
  color: var(--primary-text);
  font-size: 0.72rem;
  font-weight: 600;
  letter-spacing: 0.14em;
  text-transform: uppercase;
}

.row { --gap: 0.4rem; }

@media (max-width: 44rem) {
  .row { --gap: 0.15rem; }
}
