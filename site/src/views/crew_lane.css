.crew-lane { height: 1.6rem; }

.crew-lane[data-crew="second"] {
  height: 1.85rem;
  padding-bottom: 0.25rem;
  border-bottom: 1px solid var(--border);
}

b { color: var(--crew); }

i { position: absolute; top: 50%; translate: 0 -50%; }

.booked {
  height: 1.1rem;
  border-radius: 0.3rem;
  background: color-mix(in srgb, var(--crew) 15%, transparent);
}

.busy { height: 0.5rem; border-radius: 0.25rem; background: var(--crew); }

.trip {
  height: 0.6rem;
  background: radial-gradient(circle, var(--crew) 1.3px, transparent 1.7px) 0 50% / 5px 5px repeat-x;
}

@media (max-width: 44rem) {
  .crew-lane, .crew-lane[data-crew="second"] { height: 2.5rem; }
}
