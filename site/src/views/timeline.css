.timeline { --label-width: 11.5rem; min-width: 50rem; }
.top { margin-left: var(--label-width); }
.rows { position: relative; }
