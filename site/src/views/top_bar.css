.top-bar { display: flex; align-items: center; gap: 10px; min-height: 50px }
.logo { flex: none }
h1 { margin: 0; font-size: 20px; line-height: 1.1 }
.commands { display: flex; align-items: center; gap: 2px; margin-left: auto }

@media screen and (max-width: 760px) {
  .top-bar { gap: 6px }
  h1 { font-size: 14px }
  .commands { gap: 0 }
  .commands :global(button) { width: 34px; min-width: 0; padding-inline: 0 }

  /* The words are still there for a screen reader. */
  .word { position: absolute; width: 1px; height: 1px; overflow: hidden; clip-path: inset(50%) }
}
