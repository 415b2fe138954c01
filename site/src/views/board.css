.board { position: relative; overflow: hidden; background: var(--paper); }

#paper {
  position: absolute;
  inset: 0;
  width: 100%;
  height: 100%;
  touch-action: none;
  user-select: none;
}

#paper.can-grab { cursor: grab; }
#paper.grabbing { cursor: grabbing; }

.zoom { position: absolute; right: 0.5rem; bottom: 0.5rem; display: grid; }
