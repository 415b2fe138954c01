ol { margin: 0 -0.5rem; padding: 0; list-style: none; outline: none; }

.step {
  display: grid;
  grid-template-columns: 1.25rem 2.5rem minmax(0, 1fr) auto;
  align-items: center;
  gap: 0.5rem;
  min-height: 2.25rem;
  padding: 0.15rem 0.25rem 0.15rem 0.5rem;
  border-radius: 8px;
  font-size: 0.85rem;
  line-height: 1.3;
}

.step.lit { background: var(--paper); }
.step p { margin: 0; }
.step > :global(svg) { justify-self: center; color: var(--compass); }
.mend { margin-block: 0.2rem; }
.place { color: var(--muted-foreground); font-size: 0.75rem; text-align: right; }

.concealed p { color: var(--muted-foreground); }
.undefined p { color: var(--muted-foreground); text-decoration: line-through; }
.undefined small { color: var(--red); }

input {
  width: 100%;
  min-height: 0;
  height: 1.75rem;
  padding: 0;
  border: 1px solid var(--rule);
  border-radius: 1rem;
  box-shadow: none;
  font: italic 1.05rem var(--font-heading);
  text-align: center;
  text-overflow: ellipsis;
}

input.free { border-color: transparent; background: color-mix(in srgb, var(--blue) 18%, transparent); }
input.rider { border-color: transparent; background: color-mix(in srgb, var(--gold) 26%, transparent); }

.actions { display: flex; opacity: 0.35; }
.step:is(:hover, :focus-within) .actions { opacity: 1; }
@media (hover: none) { .actions { opacity: 0.8; } }
