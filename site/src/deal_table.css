.deals :global(td) { padding-block: .2rem; height: auto; vertical-align: baseline }
.points { display: grid; grid-template-columns: repeat(3, 1.9em); column-gap: .15em; font-variant-numeric: tabular-nums }
.points > span { text-align: right; font-weight: 600; color: var(--kind) }
.points > .kind-hand { grid-column: 2 }
.points > .kind-crib { grid-column: 3 }
small { display: block; margin-top: -.3em; font-size: .78em; font-weight: 400; white-space: nowrap; color: inherit }
del { font-weight: 400; color: var(--muted-foreground) }
.link { min-width: 1.5rem }
