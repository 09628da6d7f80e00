.order { gap: 0; border-color: transparent; background: #1c4f4a; color: #f6f1e4 }
.order h2, dt, #order-area, #order-pattern { color: #c3ddd5 }
.total { display: flex; align-items: center; justify-content: space-between; gap: 8px }
output { font: 700 40px/1.2 var(--font-heading); font-variant-numeric: lining-nums tabular-nums; white-space: nowrap }
#order-change { padding: 2px 10px; border-radius: 99px; background: #bfeccb; color: #123d21; font-weight: 650; white-space: nowrap }
#order-change.more { background: #ffd9b0; color: #5c2c00 }

/* This keeps its height while it's blank, so that the fields below don't jump from under a click. */
#order-pattern { min-height: 1lh }

dl { display: flex; justify-content: space-between; margin: 10px 0 0; padding-top: 10px; border-top: 1px solid #ffffff2b }
dl > div { display: block }
dt { font-size: 12px }
dd { margin: 0; font-weight: 600 }

@media print {
  .order { border-color: var(--border); background: none; color: inherit }
  .order h2, dt, #order-area, #order-pattern { color: inherit }
}
