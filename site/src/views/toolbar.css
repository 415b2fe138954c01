.toolbar {
  position: absolute;
  z-index: 1;
  top: 0.75rem;
  left: 50%;
  translate: -50%;
  display: flex;
  gap: 2px;
  padding: 4px;
  border: 1px solid var(--rule);
  border-radius: 12px;
  background: var(--panel);
  box-shadow: var(--lifted);
}

.toolbar button[aria-pressed="true"] { background: var(--ink); color: var(--paper); }

.prompt {
  display: flex;
  align-items: center;
  gap: 0.75rem;
  padding: 0.3rem 0.9rem;
  border-radius: 1rem;
  background: color-mix(in srgb, var(--paper) 88%, transparent);
  text-align: center;
}

.prompt p { margin: 0; font: italic 1.05rem / 1.3 var(--font-heading); }
.prompt strong { color: var(--red); }
.prompt :global(button) { flex: none; pointer-events: auto; }

@media (width < 72rem) {
  .toolbar { top: 0.5rem; }
  .toolbar button { flex-direction: column; gap: 1px; height: auto; padding: 0.3rem 0.65rem; font-size: 0.75rem; }
}

@media (width < 60rem) { .prompt p { font-size: 0.95rem; } }

/* On a narrow board, the tools share its width, and a prompt's button goes below its words. */
@container (width < 28rem) {
  .toolbar { width: calc(100% - 0.5rem); gap: 0; }
  .prompt { flex-wrap: wrap; justify-content: center; gap: 0.2rem 0.75rem; }
  .toolbar button { flex: auto; min-width: 0; padding-inline: 0; font-size: 0.7rem; }
}
