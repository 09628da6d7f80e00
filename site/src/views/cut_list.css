.swatch {
  display: inline-block;
  min-width: 36px;
  padding: 1px 6px;
  border-radius: 5px;
  background: var(--carpet);
  color: var(--ink);
  font-weight: 700;
  text-align: center;
}

.lit { --row-background: var(--muted) }
.cut-list :global(td) { padding-block: 1px; white-space: nowrap }
.cut-list :global(:is(th, td):first-child) { width: 1% }
.cut-list :global(td:nth-child(2)) { white-space: normal }

.to-shape { padding-bottom: 4px; white-space: normal }
.to-shape p + p { font-size: 12px }
.corner { white-space: nowrap }

@media screen and (min-width: 1101px) {
  .cut-list :global(td:nth-child(2)) { min-width: 12em }
}

/* Any narrower, and each row is a card. */
@media (768px <= width <= 1100px), print {
  .cut-list :global(:is(th, td)) { padding-inline: 4px; font-size: 12px }
}
