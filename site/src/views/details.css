.details {
  display: grid;
  grid-template-columns: minmax(0, 1fr);
  align-content: start;
  gap: 1rem;
  min-height: 30rem;
  margin: 0;
  padding: 0;
}

.delay-notice { display: flex; flex-wrap: wrap; align-items: center; gap: 0.5rem; }
.delay-notice button { margin-left: auto; }

.required-notice {
  position: sticky;
  top: 0.5rem;
  z-index: 5;
  display: flex;
  align-items: center;
  gap: 0.5rem;
  max-width: none;
  margin: 0;
  background: color-mix(in srgb, #d33 16%, var(--card));
  overflow-wrap: anywhere;
}

.tab-bar {
  display: flex;
  align-items: center;
  gap: 0.5rem;
  border-bottom: 1px solid var(--border);
}

.tab-bar > :global([role="tablist"]) { flex: 1; min-width: 0; border: 0; box-shadow: none; }

@media print {
  .tab-bar, .required-notice, .delay-notice button { display: none; }
  .details { display: block; min-height: 0; }
}
