.swatch {
  display: inline-block;
  min-width: 36px;
  padding: 1px 6px;
  border-radius: 5px;
  background: var(--carpet);
  color: var(--ink);
  font-weight: 700;
  text-align: center;
}

.lit { --row-background: var(--muted) }
.cut-list :global(td) { padding-block: 5px; white-space: nowrap }
