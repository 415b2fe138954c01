header {
  display: flex;
  align-items: center;
  gap: 0.25rem;
  padding: 0.5rem 0.75rem 0.5rem 1rem;
  border-bottom: 1px solid var(--rule);
}

h1 {
  display: flex;
  align-items: center;
  gap: 0.5rem;
  margin: 0 auto 0 0;
  font-size: 1.3rem;
  font-weight: 500;
  letter-spacing: 0;
}

h1 :global(svg) { color: var(--red); }
.unbroken { white-space: nowrap; }

@media (width < 36rem) {
  header { gap: 0; padding: 0.35rem 0.25rem 0.35rem 0.75rem; }
  h1 { font-size: 0.95rem; line-height: 1.05; }
  h1 :global(svg) { display: none; }

  /* A touch screen's buttons are wider than there's room for. */
  h1 { flex: 1; padding-right: 0.75rem; }
  header > button { flex: none; padding-inline: 0.5rem; }
  header > button:not(.icon) :global(svg) { display: none; }
  header :global(.icon) { flex: 0 1 auto; min-width: 0; }
}
