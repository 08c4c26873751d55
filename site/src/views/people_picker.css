.field { display: grid; gap: 0.35rem; }
small { color: var(--muted-foreground); }
em { margin-left: 0.25rem; color: var(--primary-text); font-size: 0.8em; }
.group-icon { margin-right: 0.3rem; color: var(--muted-foreground); }
