header {
  display: flex;
  align-items: center;
  gap: 0.25rem;
  padding: 0.5rem 0.75rem 0.5rem 1rem;
  border-bottom: 1px solid var(--rule);
}

h1 {
  display: flex;
  align-items: center;
  gap: 0.5rem;
  margin: 0 auto 0 0;
  font-size: 1.3rem;
  font-weight: 500;
  letter-spacing: 0;
}

h1 :global(svg) { color: var(--red); }
