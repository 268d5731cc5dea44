.deals :global(td) { padding-block: .2rem; height: auto }
.points { display: flex; gap: .3rem; font-variant-numeric: tabular-nums }
.points > span { min-width: 1.4em; text-align: right; font-weight: 600; color: var(--kind) }
del { margin-left: .25em; font-weight: 400; color: var(--muted-foreground) }
.link { min-width: 1.5rem }
