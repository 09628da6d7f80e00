path { fill: none; vector-effect: non-scaling-stroke }
.seam { stroke: var(--ink); stroke-width: 2 }
.seam.forced { stroke-dasharray: 6 4 }
.busy { stroke: var(--alarm); stroke-width: 9 }
