.waiting-chart { --early: light-dark(#d9922b, #e5ad58); margin: 0; font-size: 0.85rem; }

figcaption {
  display: flex;
  flex-wrap: wrap;
  align-items: center;
  gap: 0.2rem 1rem;
  margin-bottom: 0.4rem;
  font-size: 0.8rem;
}

figcaption b { margin-right: auto; color: var(--foreground); font-size: 0.95rem; font-weight: 600; }
.key { display: inline-block; width: 1rem; margin-right: 0.35rem; vertical-align: middle; }

.stay {
  display: grid;
  grid-template-columns: 7.5rem 2.4rem 1fr 2.4rem;
  align-items: center;
  gap: 0.4rem;
  height: 2rem;
}

.stay:not(.heading) { border-top: 1px solid color-mix(in srgb, var(--border) 60%, transparent); }
.heading { height: 1.4rem; font-size: 0.75rem; }
.heading, time { color: var(--muted-foreground); font-variant-numeric: tabular-nums; }
.stay > :last-child { text-align: right; }
.name { overflow: hidden; text-overflow: ellipsis; white-space: nowrap; }
.role { margin-left: 0.3rem; color: var(--muted-foreground); }

.line { position: relative; height: 100%; }
.line i { position: absolute; top: 50%; translate: 0 -50%; }
.wait { height: 2px; background: color-mix(in srgb, var(--foreground) 28%, transparent); }

.picture {
  height: 0.85rem;
  border-radius: 3px;
  background: var(--crew);
  box-shadow: 0 0 0 0.75px var(--card);
}

.is-early-leaver .picture { background: var(--early); }
.is-early-leaver .role { color: var(--early); }
.stay .picture.is-dark { background: light-dark(#2c2d5e, #7778c4); }
