.piles { display: grid; grid-template-columns: repeat(4, minmax(0, 1fr)); gap: 4px }
.piles button { flex-direction: column; gap: 0; height: auto; padding: 5px 0; font-size: 13px; line-height: 1.35 }
.piles span { display: flex; align-items: center; gap: 1px }
.piles small { color: inherit; font-size: 12px; font-weight: 400 }
.piles [aria-pressed="true"] { border-color: transparent; background: var(--primary); color: var(--primary-foreground) }

.switches label { gap: 6px }
