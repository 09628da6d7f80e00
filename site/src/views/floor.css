.grid { fill: none; stroke: var(--grid-line) }
.grid.minor { opacity: 0.55 }
.walls { fill: var(--wall) }
.carpet { fill: var(--carpet); transition: fill 120ms }
.lit .carpet { fill: oklch(from var(--carpet) calc(l + 0.04) calc(c * 1.4) h) }

/* A pile that isn't the plan's is easy to miss, so its marks are darker. */
.turned :global(.pile-mark) { stroke-opacity: 0.6 }

.tucks {
  fill: none;
  stroke: var(--ink);
  stroke-opacity: 0.45;
  vector-effect: non-scaling-stroke;
}

.walkways, .footsteps { fill: none; stroke-linecap: round }
.walkways { stroke: var(--traffic); stroke-opacity: 0.6 }

.footsteps {
  stroke: var(--footstep);
  stroke-width: 4;
  stroke-dasharray: 3 11;
  vector-effect: non-scaling-stroke;
}

.names { fill: var(--ink); pointer-events: none }
.area-name { font-size: 12px; font-weight: 650 }
.area-size { font-size: 11px; opacity: 0.8 }
.letter-disc { fill: white; fill-opacity: 0.85 }
.letter, .step-name { text-anchor: middle; dominant-baseline: central; font-weight: 700 }
.letter { font-size: 12px }
.step-name { font-size: 9px }
