.board {
  display: flex;
  flex-direction: column;
  overflow: hidden;
  border: 1px solid var(--border);
  border-radius: 12px;
  background: var(--card);
}

.frame { position: relative; background: var(--paper) }

@media screen {
  /* The board takes what the bar and the roll leave of the window. */
  .board { height: max(440px, 100dvh - 282px) }
  .frame { flex: 1 }
  #floor { position: absolute; inset: 0; width: 100%; height: 100% }
}

#floor { display: block; touch-action: none; user-select: none }
#floor.drawing { cursor: crosshair }
#floor:focus:not(:focus-visible) { outline: none }
#floor:focus-visible { outline-offset: -2px }

.zoom { position: absolute; right: 8px; bottom: 8px; display: grid; gap: 4px }

.tools { display: flex; gap: 2px; padding: 5px 6px; border-bottom: 1px solid var(--border) }
.tools [aria-pressed="true"] { background: var(--primary); color: var(--primary-foreground) }

.hint { margin: 0; padding: 5px 14px; border-top: 1px solid var(--border); color: var(--muted-foreground); font-size: 13px }
.hint.blocked { color: var(--destructive); font-weight: 600 }

@media screen and (max-width: 900px) {
  .board { height: auto }
  .frame { flex: none; height: min(85vw, 60dvh) }

  /* The hint keeps its height, so that the page doesn't jump in the middle of a drag. */
  .hint { min-height: calc(3em + 11px) }
}

@media screen and (max-width: 1080px) {
  .tools { gap: 0; padding: 4px }
  .tools button { flex: 1; flex-direction: column; gap: 2px; height: auto; min-width: 0; padding: 5px 0; font-size: 11px }
  .tools :global(svg) { width: 18px; height: 18px }
}

@media print {
  #floor { width: 100%; max-height: 120mm }
}
