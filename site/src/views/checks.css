.panel { gap: 6px }
ul { display: grid; grid-template-columns: minmax(0, 1fr); margin: 0; padding: 0; list-style: none }
li { margin: 0 }

.crossing { display: flex; align-items: center; gap: 8px; width: 100%; padding: 3px 6px; border-radius: 6px; font-size: 13px }
.crossing:hover { background: var(--muted) }
.crossing[aria-pressed="true"] { background: color-mix(in srgb, var(--chosen) 14%, transparent) }
.crossing::before { content: ""; flex: none; width: 5px; height: 15px; border-radius: 2px; background: var(--alarm) }
.crossing.mild::before { background: var(--caution) }
.crossing b { min-width: 40px }
.where { flex: 1; overflow: hidden; text-align: start; text-overflow: ellipsis; white-space: nowrap }
.crossing .number { white-space: nowrap }

.clear { display: flex; align-items: center; gap: 6px; color: var(--primary-text); font-weight: 550 }

.warnings { border-color: var(--caution) }
.warnings ul { gap: 6px }
.warnings li { display: flex; gap: 8px; font-size: 13px }
.warnings li :global(svg) { flex: none; margin-top: 2px; color: var(--caution) }
