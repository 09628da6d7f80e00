@import "stet/look";

@palette { color: #1f6b63; gray: warm }

:root {
  --font-size: 14px;
  --font-heading: "Iowan Old Style", "Palatino Linotype", Palatino, Georgia, serif;

  --desk: light-dark(#f3efe7, #171513);
  --paper: light-dark(#fcfaf5, #211f1c);
  --grid-line: light-dark(#e9e3d6, #2e2b27);
  --wall: light-dark(#3b3631, #5e574f);

  /* These are drawn on carpet, which is as pale in the dark as in the light. */
  --ink: #27221d;
  --traffic: #fff6dc;
  --footstep: #a8742a;
  --alarm: #e23b26;
  --caution: #e08a1e;
  --chosen: #1259d9;
}

.carpet-0 { --carpet: #9cc3b5 }
.carpet-1 { --carpet: #e6bd7c }
.carpet-2 { --carpet: #b6b0dc }
.carpet-3 { --carpet: #dcaa9b }
.carpet-4 { --carpet: #9fc0de }
.carpet-5 { --carpet: #c3cb8b }
.carpet-6 { --carpet: #dbb0c9 }
.carpet-7 { --carpet: #cbbba5 }
.carpet-8 { --carpet: #8fcdd2 }
.carpet-9 { --carpet: #e3d384 }

.pile-mark { fill: none; stroke: var(--ink); stroke-opacity: 0.2; stroke-linecap: round }
.motif { fill: none; stroke: var(--ink); stroke-opacity: 0.28 }

html, body { background: var(--desk) }

.planner { max-width: 1800px; margin-inline: auto; padding: 0 14px 24px }
.planner main { display: grid; grid-template-columns: minmax(0, 1fr) 330px; gap: 12px; align-items: start }
.drawings { display: grid; grid-template-columns: minmax(0, 1fr); gap: 12px }
.sidebar { display: grid; grid-template-columns: minmax(0, 1fr); gap: 12px }

.panel {
  display: flex;
  flex-direction: column;
  gap: 10px;
  padding: 12px 14px;
  border: 1px solid var(--border);
  border-radius: 12px;
  background: var(--card);
}

.panel > header { display: flex; flex-wrap: wrap; align-items: baseline; justify-content: space-between; gap: 0 12px }
.panel h2 { margin: 0; font: 650 14px/1.5 var(--font-sans) }
.panel p { margin: 0 }
.panel .muted { font-size: 13px }

.fields { display: grid; grid-auto-columns: minmax(0, 1fr); grid-auto-flow: column; gap: 8px; align-items: start }
.field { display: grid; gap: 2px }
.panel label { gap: 2px; color: var(--muted-foreground); font-size: 12px; font-weight: 500 }
.panel :is(input:not([type="checkbox"]), select) { width: 100%; min-width: 0; color: var(--foreground); font-size: 14px }

.planner > .alert { margin-bottom: 12px }

/* In one column, the figures that a drag changes come straight after the board. */
@media (max-width: 900px), print {
  .planner { padding-inline: 8px }
  .planner main { display: flex; flex-direction: column; align-items: stretch; gap: 8px }
  .drawings, .sidebar { display: contents }
  .board, .order, .inspector { order: -1 }
  .cut-list { order: 1 }
}

@media (pointer: coarse) {
  /* A phone zooms in on any field whose text is smaller. */
  .panel :is(input, select) { font-size: 16px }
}

@media print {
  html, body { background: none }
  .planner { print-color-adjust: exact }
  .screen-only { display: none !important }
  .board, .panel:not(.cut-list, .roll:has(.printed-row)) { break-inside: avoid }
}
