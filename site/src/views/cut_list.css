.swatch {
  display: inline-block;
  min-width: 36px;
  padding: 1px 6px;
  border-radius: 5px;
  background: var(--carpet);
  color: var(--ink);
  font-weight: 700;
  text-align: center;
}

.lit { --row-background: var(--muted) }
.cut-list :global(td) { padding-block: 1px; white-space: nowrap }
.cut-list :global(:is(th, td):first-child) { width: 1% }
.cut-list :global(td:nth-child(2)) { white-space: normal }

.own-pile { font-weight: 700 }
.to-shape { white-space: normal }
.to-shape p + p { font-size: 12px }
.corner { white-space: nowrap }

/* On a screen that's any narrower, each row is a card. */
@media (min-width: 768px), print {
  .cut-list :global(td) { padding-block: 5px }
  .cut-list :global(td:nth-child(2)) { min-width: 12em }
}

@media (768px <= width <= 1100px), print {
  .cut-list :global(:is(th, td)) { padding-inline: 4px; font-size: 12px }
  .cut-list :global(:is(th, td):last-child) { padding-left: 16px }
  .cut-list :global(td:nth-child(2)) { min-width: 8em }
}
