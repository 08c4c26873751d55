.block-row { height: 2.4rem; border-radius: 0.4rem; user-select: none; }

.is-at-rest:hover, .is-dragged {
  background: color-mix(in srgb, var(--foreground) 4%, transparent);
}

.bar, .held-up, .after { position: absolute; top: 0.45rem; bottom: 0.45rem; }

.bar {
  display: flex;
  align-items: center;
  justify-content: start;
  height: auto;
  min-height: 0;
  min-width: 0;
  padding: 0;
  overflow: hidden;
  border-radius: 0.35rem;
  background: var(--crew);
  color: var(--card);
  cursor: grab;
  touch-action: none;
}

.bar :global(svg) { flex: none; margin-left: 0.3rem; width: 0.85rem; height: 0.85rem; }
.bar i { position: absolute; top: 0; bottom: 0; }
.is-event .bar { background: light-dark(#40353b, #d9cdd0); cursor: pointer; touch-action: auto; }
.is-dragged .bar { box-shadow: 0 2px 8px #0005; cursor: grabbing; }

.bar.is-unbooked {
  border: 2px dashed var(--muted-foreground);
  background: none;
  color: var(--muted-foreground);
}

.bar .shot {
  top: 0.25rem;
  bottom: 0.25rem;
  border-right: 1px solid transparent;
  background: #fff padding-box;
  opacity: 0.9;
}

.bar .shot.is-optional { opacity: 0.4; }
.bar .shot.is-dark { background-color: #1c1d45; opacity: 1; }
.lost-time { background: repeating-linear-gradient(-45deg, #f2b04c 0 4px, #dc8f22 4px 8px); }

.length-handle { right: 0; width: min(0.7rem, 35%); cursor: ew-resize; }

.length-handle::after {
  content: "";
  position: absolute;
  inset: 0.4rem 3px;
  left: auto;
  width: 2px;
  border-radius: 1px;
  background: #fff9;
}

/* A line from where the block was meant to start to where it does. */
.held-up {
  border-left: 2px solid var(--muted-foreground);
  background: repeating-linear-gradient(90deg, var(--muted-foreground) 0 3px, transparent 3px 6px) 0 50% / 100% 1px no-repeat;
  opacity: 0.7;
}

/* What follows a bar slides back over it, rather than off the end of the day. */
.after::before { content: ""; flex: 0 1 var(--bar-end); }
.after > * { flex: none; pointer-events: auto; }

.after {
  left: 0;
  right: 0;
  display: flex;
  align-items: center;
  gap: 0.25rem;
  pointer-events: none;
  font-size: 0.75rem;
  font-weight: 600;
  white-space: nowrap;
}

.after :global(svg) { width: 0.85rem; height: 0.85rem; }

.delay-handle {
  display: none;
  align-items: center;
  padding: 0.1rem 0.2rem 0.1rem 0.4rem;
  border-radius: 0.3rem;
  background: #f6c673;
  color: #4a2e00;
  cursor: ew-resize;
  touch-action: none;
}

.is-asked-about .delay-handle { display: flex; }
@media (hover: hover) { .is-at-rest:hover .delay-handle { display: flex; } }

.count {
  position: relative;
  display: flex;
  align-items: center;
  gap: 0.15rem;
  padding: 0.05rem 0.3rem;
  border-radius: 0.3rem;
  background: color-mix(in srgb, var(--tone) 18%, var(--card));
}

.count :global(svg) { color: var(--tone); }
.count[data-severity="serious"] { background: var(--tone); color: var(--card); }
.count[data-severity="serious"] :global(svg) { color: inherit; }

@media (max-width: 44rem) {
  .block-row {
    height: 2.9rem;
    padding-bottom: 0.15rem;
    border-bottom: 1px solid var(--border);
    border-radius: 0;
  }

  .bar, .held-up, .after { top: 0.1rem; bottom: 0.1rem; }
}
