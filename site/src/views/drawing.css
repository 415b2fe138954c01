line, circle { fill: none; stroke-linecap: round; }

.curve circle { stroke: var(--compass); stroke-width: 1.25; }
.curve .pencil { stroke: var(--pencil); stroke-width: 1; }
.curve .ink { stroke: var(--ink); stroke-width: 2; }
.curve.lit :is(line, circle) { stroke: var(--blue); stroke-width: 2.5; }

.point { --tint: var(--ink); }
.point.free { --tint: var(--blue); }
.point.rider { --tint: var(--gold); }
.point .dot { fill: var(--paper); stroke: var(--ink); stroke-width: 1.75; }
.point .halo { fill: var(--tint); opacity: 0; transition: opacity 120ms; }
.free .dot, .rider .dot { fill: var(--tint); stroke: var(--paper); }
.free .halo, .rider .halo { opacity: 0.14; }
.point.lit .halo { opacity: 0.32; }

text {
  font: italic 20px var(--font-heading);
  text-anchor: middle;
  dominant-baseline: central;
  fill: var(--ink);
  stroke: var(--paper);
  stroke-width: 4;
  stroke-linejoin: round;
  paint-order: stroke;
  transition: translate 150ms;
}

.preview :is(line, circle) { stroke: var(--blue); stroke-width: 1.5; }
.preview .pencil { stroke-width: 1; stroke-dasharray: 3 6; }
