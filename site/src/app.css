.app {
  display: grid;
  grid-template: auto minmax(0, 1fr) / minmax(0, 1fr);
  height: 100dvh;
  background: var(--panel);
}

main { display: grid; grid-template: minmax(0, 1fr) / minmax(0, 1fr) min(24rem, 42%); }
aside { position: relative; overflow-y: auto; overflow-wrap: anywhere; border-left: 1px solid var(--rule); }

aside > :global(section) { display: grid; gap: 0.6rem; padding: 0.9rem 1rem; }
aside > :global(section + section) { border-top: 1px solid var(--rule); }
aside :global(header) { display: flex; align-items: center; justify-content: space-between; gap: 0.5rem; }
aside :global(h2) { margin: 0; font: 600 1.3rem / 1.2 var(--font-heading); letter-spacing: 0; }
aside :global(p) { margin: 0; font-size: 0.875rem; }

@media (width < 60rem) and (orientation: portrait) {
  main { grid-template: minmax(0, 3fr) minmax(0, 2fr) / minmax(0, 1fr); }
  aside { border-top: 1px solid var(--rule); border-left: 0; }
}
