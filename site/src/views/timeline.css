.timeline { --label-width: 11.5rem; }
.top { container-type: inline-size; margin-left: var(--label-width); }
.rows { position: relative; }

footer {
  display: flex;
  align-items: center;
  justify-content: space-between;
  gap: 1rem;
  margin-top: 0.6rem;
  padding-left: 0.5rem;
}

footer p { max-width: none; margin: 0; color: var(--muted-foreground); font-size: 0.8rem; }
footer > :global(button) { flex: none; }
.kind { display: grid; padding: 0.2rem 0; text-align: left; }
.kind small { color: var(--muted-foreground); }

@media (max-width: 44rem) {
  .timeline { --label-width: 0rem; }
  footer { padding: 0; }
}
