.swatch {
  display: inline-block;
  min-width: 36px;
  padding: 1px 6px;
  border-radius: 5px;
  background: var(--carpet);
  color: var(--ink);
  font-weight: 700;
  text-align: center;
}

.lit { --row-background: var(--muted) }
.cut-list :global(td) { padding-block: 5px; white-space: nowrap }
.cut-list :global(:is(th, td):first-child) { width: 1% }
.cut-list :global(td:nth-child(2)) { white-space: normal }

@media screen and (max-width: 600px) {
  /* Where each piece starts is left to the roll diagram. */
  .cut-list :global(:is(th, td):nth-child(5)) { display: none }
  .cut-list :global(:is(th, td)) { padding-inline: 4px; font-size: 12px }
  .swatch { min-width: 28px; padding-inline: 2px }
}
