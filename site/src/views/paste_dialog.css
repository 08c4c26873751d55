textarea { min-height: 11rem; max-height: 45dvh; }
.skipped { display: block; overflow-wrap: anywhere; }
.skipped p { margin: 0; font-weight: 600; }

/* A line is shown as it was pasted, so it may have a bullet of its own. */
.skipped ul { margin: 0.25rem 0 0; padding: 0; list-style: none; }
