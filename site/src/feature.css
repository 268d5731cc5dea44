figure { display: grid; gap: .45rem; margin: 0 }
figcaption { font-size: 13px }

.players { display: flex; flex-wrap: wrap; justify-content: space-between; gap: 0 1rem }
.player { display: flex; flex-wrap: wrap; align-items: baseline; gap: 0 .45rem; font-variant-numeric: tabular-nums }
.player b { font: 700 1.4rem/1.2 var(--font-heading) }
.player i { flex: none; width: 12px; height: 12px; border-radius: 50%; box-shadow: 0 0 0 1.5px var(--muted-foreground) }
.home i { background: #fffaf0 }
.away i { background: #1b1b1b }

small b { color: var(--kind) }
