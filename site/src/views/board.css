.board { position: relative; overflow: hidden; background: var(--paper); }

#paper {
  position: absolute;
  inset: 0;
  width: 100%;
  height: 100%;
  touch-action: none;
  user-select: none;
}
