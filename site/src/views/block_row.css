.block-row { height: 2.4rem; }

.bar {
  position: absolute;
  top: 0.45rem;
  bottom: 0.45rem;
  display: flex;
  align-items: center;
  justify-content: center;
  border-radius: 0.35rem;
  background: var(--crew);
  color: var(--card);
}

.is-event .bar { background: var(--foreground); }
.bar.is-unbooked { border: 2px dashed var(--muted-foreground); background: none; color: var(--muted-foreground); }

.shot { position: absolute; top: 0.25rem; bottom: 0.25rem; border-right: 1px solid transparent; background: #fff padding-box; opacity: 0.85; }
.shot.is-optional { opacity: 0.35; }
