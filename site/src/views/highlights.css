.marks { opacity: 0.5; }
.marks g { color: var(--first); fill: none; stroke: currentColor; stroke-width: 9; stroke-linecap: round; }
.marks .second { color: var(--second); }
.marks .filled { fill: currentColor; stroke: none; }

.trail { fill: var(--paper); stroke: var(--blue); stroke-width: 1.25; stroke-dasharray: 2 3; opacity: 0.7; }
