.help { width: min(780px, 100vw - 24px); max-width: none }
.sides { display: flex; flex-wrap: wrap; gap: 8px 32px }
.sides > div { display: grid; flex: 1 1 230px; gap: 12px; align-content: start }
.sides > div:first-child { flex: 2 1 300px }
ol { display: grid; gap: 8px; margin: 0; padding-left: 20px }
p, li { margin: 0 }
.muted { font-size: 13px }
