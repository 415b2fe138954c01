.remark {
  display: flex;
  align-items: center;
  gap: 0.5rem;
  padding: 0.4rem 0.7rem;
  border-radius: 8px;
  background: color-mix(in srgb, var(--gold) 14%, transparent);
  font-weight: 600;
}

.met { background: color-mix(in srgb, var(--green) 12%, transparent); color: var(--green); }
