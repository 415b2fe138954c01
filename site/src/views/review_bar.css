.review {
  position: absolute;
  z-index: 1;
  inset: 0.75rem 0.75rem auto;
  width: fit-content;
  margin: auto;
  display: flex;
  flex-wrap: wrap;
  justify-content: center;
  gap: 0.1rem 1rem;
  padding: 6px;
  border: 1px solid var(--red);
  border-radius: 12px;
  background: var(--panel);
  box-shadow: var(--lifted);
}

.review > div { display: flex; align-items: center; gap: 0.35rem; }
strong { min-width: 12.5rem; color: var(--red); font-size: 0.9rem; text-align: center; }
