.gallery { width: min(50rem, 100% - 1.5rem); max-width: none; background: var(--panel); }

header { display: flex; align-items: center; justify-content: space-between; }
h2 { font: 600 1.3rem / 1.2 var(--font-heading); }
h2 small { color: var(--muted-foreground); font: italic 1.05rem var(--font-heading); }

.tiles { display: grid; grid-template-columns: repeat(4, 1fr); gap: 0.6rem; }
.sheet-tile { display: grid; grid-template-rows: 1fr auto; gap: 0.2rem; }

.tile, .kept {
  position: relative;
  display: grid;
  align-content: start;
  padding: 0.2rem 0 0.4rem;
  border: 1px solid var(--rule);
  border-radius: 10px;
  background: var(--paper);
  font-size: 0.85rem;
  text-align: center;
}

:is(.tile, .kept):hover { border-color: var(--blue); box-shadow: var(--lifted); }
.badge { position: absolute; top: 0.4rem; left: 0.4rem; }

@media (width < 40rem) { .tiles { grid-template-columns: 1fr 1fr; } }
