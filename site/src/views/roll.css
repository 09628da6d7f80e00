.roll { gap: 2px; padding-bottom: 4px }
#roll-room { display: grid; align-items: center; min-height: 178px; overflow-x: auto }
#roll { display: block; max-width: none; user-select: none }
.fills { position: absolute; width: 0; height: 0 }
.printed-row { display: none }
path { vector-effect: non-scaling-stroke }

.hatch { stroke: var(--muted-foreground); stroke-opacity: 0.35 }
.waste { stroke: var(--muted-foreground) }

/* With the stroke painted first, the fill hides it wherever the rectangles of one piece meet. */
.trim {
  fill: color-mix(in srgb, var(--carpet), white 55%);
  stroke: var(--ink);
  stroke-width: 1.5;
  paint-order: stroke;
}

.kept { fill: var(--carpet); transition: fill 120ms }
.lit .kept { fill: oklch(from var(--carpet) calc(l + 0.04) calc(c * 1.4) h); stroke: var(--chosen); stroke-width: 4; paint-order: stroke }

text { text-anchor: middle; dominant-baseline: central }
.cut text { fill: var(--ink); font-size: 13px; font-weight: 700 }
.cut text.small { font-size: 9px }

.ruler path { stroke: var(--muted-foreground) }
.ruler text { fill: var(--muted-foreground); font-size: 11px }
.core ellipse { fill: #e9dfc8; stroke: #75674c }

@media (max-width: 900px) {
  #roll-room { min-height: 132px }
}

@media print {
  #roll-room { display: block; min-height: 0 }
  #roll, .printed-row { display: block; width: 100% }
}
