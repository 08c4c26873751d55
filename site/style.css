@import "stet/look";

@palette { color: #9c3d5c; gray: warm }

:root {
  --font-size: 15px;
  --font-sans: -apple-system, "Segoe UI", Roboto, Helvetica, Arial, sans-serif;
  --font-heading: "Iowan Old Style", "Palatino Linotype", Palatino, Georgia, serif;
  --lead: light-dark(#b04a6b, #e08aa6);
  --second: light-dark(#2f7f79, #6fc2ba);
}

html, body { background: light-dark(#faf5ef, #171314); }

main {
  display: grid;
  grid-template-columns: minmax(0, 1fr);
  gap: 1rem;
  max-width: 96rem;
  margin: auto;
  padding: 1rem 1.5rem 4rem;
}

.paper {
  padding: 1rem;
  border: 1px solid var(--border);
  border-radius: 0.9rem;
  background: var(--card);
}

.panel {
  display: grid;
  grid-template-columns: minmax(0, 1fr);
  align-content: start;
  gap: 1rem;
  padding: 1.25rem;
}

.panel tr:not(:hover) { --row-background: var(--card); }
.panel > p { margin: 0; }

.panel-header {
  display: flex;
  flex-wrap: wrap;
  align-items: center;
  justify-content: space-between;
  gap: 0.5rem 1rem;
  overflow-wrap: anywhere;
}

.board { display: grid; grid-template-columns: minmax(0, 1fr) 21rem; gap: 1rem; }

/* The timeline sets the height, so that the page holds still while the findings come and go. */
.board > aside {
  display: flex;
  flex-direction: column;
  gap: 0.75rem;
  contain: size;
  min-height: 26rem;
  overflow: auto;
}

h2 { font: 500 1.35rem var(--font-heading); }

[data-severity="fine"] { --tone: light-dark(#3d8556, #6cc389); }
[data-severity="minor"] { --tone: light-dark(#9a8a72, #b9ab94); }
[data-severity="warning"] { --tone: light-dark(#c9790c, #efae4e); }
[data-severity="serious"] { --tone: light-dark(#c42f2f, #f07b72); }

/* Each photographer has a color, which everything that they shoot takes. */
[data-crew="lead"] { --crew: var(--lead); }
[data-crew="second"] { --crew: var(--second); }
[data-crew="both"] { --crew: linear-gradient(var(--lead) 50%, var(--second) 50%); }

/* A row of the timeline. */
.lane { display: grid; grid-template-columns: var(--label-width) 1fr; }

.lane-label {
  display: grid;
  grid-template-columns: minmax(0, 1fr);
  align-content: center;
  justify-content: start;
  gap: 0;
  padding: 0 0.5rem;
  line-height: 1.15;
  text-align: left;
}

.lane-label > * { overflow: hidden; text-overflow: ellipsis; white-space: nowrap; }
.lane-label b { font-size: 0.9rem; font-weight: 600; }
.lane-label small { color: var(--muted-foreground); font-size: 0.75rem; }
.track { position: relative; overflow: hidden; }

/* Forms. */
dialog { width: min(34rem, 100vw - 1.5rem); max-width: none; }

.pair {
  display: grid;
  grid-template-columns: repeat(auto-fit, minmax(9rem, 1fr));
  align-items: start;
  gap: 0.75rem;
}

footer .apart { margin-right: auto; }

@media screen and (max-width: 68rem) {
  .board { grid-template-columns: minmax(0, 1fr); }
  .board > aside { contain: none; min-height: 0; }
}

@media screen and (max-width: 44rem) {
  main { gap: 0.75rem; padding: 0.75rem 0.6rem 3rem; }
  .board { gap: 0.75rem; }
  .paper { padding: 0.75rem; }

  /* Each name goes above its bar, so that the whole day fits across a phone. */
  .lane { grid-template: 1.1rem minmax(0, 1fr) / minmax(0, 1fr); }

  .lane-label {
    position: relative;
    display: flex;
    align-items: baseline;
    gap: 0.5rem;
    padding: 0.15rem 0 0;
  }

  .lane-label b { font-size: 0.82rem; }
}

@media screen {
  .print-only { display: none; }
}

/* A printout has the open tab, under the list of what's been left out. */
@media print {
  html, body { background: none; }
  main, .board { display: block; padding: 0; }

  .board > section, .what-if, .all-clear, header .row, .panel button:not(th *), .panel [type="search"] {
    display: none !important;
  }

  .board > aside { display: block; contain: none; min-height: 0; overflow: visible; }
  .paper { padding: 0.5rem 0; border: 0; }
}
