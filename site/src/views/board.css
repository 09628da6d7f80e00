.board {
  display: flex;
  flex-direction: column;
  overflow: hidden;
  border: 1px solid var(--border);
  border-radius: 12px;
  background: var(--card);
}

.frame { position: relative; background: var(--paper) }

@media screen {
  /* The board takes what the bar and the roll leave of the window. */
  .board { height: max(440px, 100dvh - 270px) }
  .frame { flex: 1 }
  #floor { position: absolute; inset: 0; width: 100%; height: 100% }
}

#floor { display: block; touch-action: none; user-select: none }
#floor:focus-visible { outline-offset: -2px }

.zoom { position: absolute; right: 8px; bottom: 8px; display: grid; gap: 4px }
