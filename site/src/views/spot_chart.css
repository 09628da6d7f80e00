.spots { display: grid; gap: 4px }
svg { display: block; width: 100%; border-bottom: 1px solid var(--border); cursor: pointer }
[aria-busy="true"] svg { opacity: 0.35 }

.bar { fill: #5fa395 }
.bar.walked { fill: #ee8474 }
.bar:hover { fill: var(--chosen) }
.now { fill: var(--chosen); stroke: var(--chosen); stroke-width: 1.5; pointer-events: none }

.ends { display: flex; justify-content: space-between; color: var(--muted-foreground); font-size: 11px }
.ends b { color: var(--destructive) }

button { flex-direction: column; gap: 0; height: auto; padding: 5px 2px; font-size: 13px; line-height: 1.35 }
button small { color: inherit; font-size: 11px; font-weight: 400; line-height: 1.3; min-height: 2.6em; white-space: pre-line }
