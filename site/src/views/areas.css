path { vector-effect: non-scaling-stroke }
.area { fill: transparent; outline: none; cursor: pointer }

.outline { fill: none; stroke: var(--chosen); stroke-width: 2.5; pointer-events: none }
.refused { fill: var(--alarm); fill-opacity: 0.2; stroke: var(--alarm); stroke-width: 2; stroke-dasharray: 6 4 }
.openable { fill: var(--chosen) }

.grip rect { fill: white; stroke: var(--chosen); stroke-width: 2 }
.grip .reach { fill: transparent }
[data-sides="north"], [data-sides="south"] { cursor: ns-resize }
[data-sides="east"], [data-sides="west"] { cursor: ew-resize }
[data-sides="north east"], [data-sides="south west"] { cursor: nesw-resize }
[data-sides="north west"], [data-sides="south east"] { cursor: nwse-resize }

.measure { pointer-events: none }
.measure rect { fill: var(--chosen) }
.measure text { fill: white; font-size: 11px; font-weight: 600; text-anchor: middle; dominant-baseline: central }
