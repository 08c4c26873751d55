.sheets {
  display: grid;
  grid-template-columns: repeat(auto-fit, minmax(min(26rem, 100%), 1fr));
  align-items: start;
  gap: 1rem;
}

h2 { color: var(--crew); overflow-wrap: anywhere; }
ol { margin: 0; padding: 0; list-style: none; }

li {
  display: grid;
  grid-template-columns: 4.75rem minmax(0, 1fr);
  gap: 0.75rem;
  margin: 0;
  padding: 0.15rem 0;
  overflow-wrap: anywhere;
  break-inside: avoid;
}

time { font-variant-numeric: tabular-nums; text-align: right; }
small, em, .leave, .to-tick time { color: var(--muted-foreground); }
span > small { margin-left: 0.35rem; }

.stop, .leave { margin-top: 0.45rem; padding-top: 0.55rem; border-top: 1px solid var(--border); }
.stop time, b { font-weight: 600; }
.leave, .to-tick { font-size: 0.9rem; }
.leave :global(svg) { margin-right: 0.4rem; }
.with small { grid-column: 2; }

.assumed, .lost { display: none; max-width: none; margin: 0; overflow-wrap: anywhere; }
.lost span + span::before { content: " · "; }

@media print {
  .sheets, .assumed, .lost { display: block; }
  .to-tick > span { position: relative; padding-left: 1.3rem; }

  .to-tick > span::before {
    content: "";
    position: absolute;
    top: 0.25em;
    left: 0;
    width: 0.8rem;
    height: 0.8rem;
    border: 1px solid var(--muted-foreground);
    border-radius: 2px;
  }

  .run-sheet + .run-sheet { break-before: page; }
}
