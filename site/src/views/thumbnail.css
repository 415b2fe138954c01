svg { width: 100%; height: 5.75rem; }

circle { fill: none; stroke: var(--compass); stroke-width: 0.75; }
.side { stroke: var(--ink); stroke-width: 1.1; }
.dot { fill: var(--ink); stroke: none; }
.dot.movable { fill: var(--blue); stroke: var(--blue); stroke-width: 1.5; }

.wanted :is(.side, circle) { stroke: var(--red); stroke-width: 1; }
.wanted .dot { fill: var(--red); stroke-width: 2; }
