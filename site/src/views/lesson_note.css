.met {
  display: flex;
  align-items: center;
  gap: 0.5rem;
  padding: 0.4rem 0.7rem;
  border-radius: 8px;
  background: color-mix(in srgb, var(--green) 12%, transparent);
  color: var(--green);
  font-weight: 600;
}
