path { vector-effect: non-scaling-stroke }
.doorway { fill: transparent; cursor: pointer }
.doorway .reach { stroke: transparent; stroke-width: 14 }

.string { stroke: var(--ink); stroke-width: 1.5; stroke-dasharray: 2 2; pointer-events: none }
.seam-tag.vertical { cursor: ew-resize }
.seam-tag.horizontal { cursor: ns-resize }
.seam-tag .reach { fill: transparent }
.face { fill: white; stroke: var(--ink); stroke-width: 1.5 }
.arrows { fill: none; stroke: var(--ink); stroke-width: 1.6; stroke-linecap: round; stroke-linejoin: round }
text { fill: var(--ink); font-size: 11px; font-weight: 600; text-anchor: middle; dominant-baseline: central }

.seam-tag:is(:hover, .chosen) .face { fill: var(--chosen); stroke: white }
.seam-tag:is(:hover, .chosen) .arrows { stroke: white }
.seam-tag:is(:hover, .chosen) text { fill: white }

@media (pointer: coarse) { .doorway .reach { stroke-width: 26 } }
