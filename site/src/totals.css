.ends { display: grid; grid-template-columns: auto 1fr; gap: .15rem .75rem; margin: 0 }
.ends dt { color: var(--muted-foreground); font-weight: 400; font-size: inherit }
.ends dd { margin: 0 }
