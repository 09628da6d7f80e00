path { fill: none; vector-effect: non-scaling-stroke }
.seam { stroke: var(--ink); stroke-width: 2 }
.seam.forced { stroke-dasharray: 6 4 }
.busy { stroke: var(--alarm); stroke-width: 10 }
.busy.mild { stroke: var(--caution); stroke-width: 7 }

.handle { outline: none }
.handle.vertical { cursor: ew-resize }
.handle.horizontal { cursor: ns-resize }
.reach { stroke: transparent; stroke-width: 14 }
.idle .run { stroke: var(--ink); stroke-width: 2; stroke-dasharray: 1 5; stroke-linecap: round }
.knob { fill: white; stroke: var(--ink); stroke-width: 1.5 }
.arrows { stroke: var(--ink); stroke-width: 1.6; stroke-linecap: round; stroke-linejoin: round }

.handle:is(:hover, :focus-visible, .chosen) .run { stroke: var(--chosen); stroke-width: 4 }
.handle:is(:hover, :focus-visible, .chosen) .knob { fill: var(--chosen); stroke: white }
.handle:is(:hover, :focus-visible, .chosen) .arrows { stroke: white }

@media (pointer: coarse) { .reach { stroke-width: 26 } }
@media print { .handle { display: none } }
