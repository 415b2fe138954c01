.board {
  position: relative;
  container-type: inline-size;
  overflow: hidden;
  background: var(--paper);
  transition: background 300ms;
}

.board.failing { --paper: light-dark(#fbece3, #271c1d); }

#paper {
  position: absolute;
  inset: 0;
  width: 100%;
  height: 100%;
  touch-action: none;
  user-select: none;
}

#paper.drawing { cursor: crosshair; }
#paper.can-grab { cursor: grab; }
#paper.grabbing { cursor: grabbing; }

.zoom { position: absolute; right: 0.5rem; bottom: 0.5rem; display: grid; }

/* Messages float over the paper, and presses go through to it. */
.messages {
  position: absolute;
  inset: auto 3.25rem 0.75rem;
  display: grid;
  justify-items: center;
  gap: 0.5rem;
  pointer-events: none;
}

.losses {
  margin: 0;
  padding: 0.3rem 0.9rem;
  border: 1px dashed var(--red);
  border-radius: 1rem;
  background: var(--panel);
  color: var(--red);
  font-size: 0.875rem;
}

#paper:focus { outline: none; }
#paper:focus-visible { outline: 2px solid var(--compass); outline-offset: -2px; }
.crosshair { stroke: var(--red); stroke-width: 1.5; }
