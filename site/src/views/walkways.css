path { fill: none; vector-effect: non-scaling-stroke }
.leg { stroke: transparent; stroke-width: 16; outline: none; cursor: pointer }
.center { stroke: var(--chosen); stroke-width: 2.5; pointer-events: none }
.end { cursor: move }
.reach { fill: transparent }
.dot { fill: white; stroke: var(--chosen); stroke-width: 2 }
