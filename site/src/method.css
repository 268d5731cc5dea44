.prose { display: grid; grid-template-columns: repeat(auto-fit, minmax(min(100%, 24rem), 1fr)); gap: .75rem 2.5rem; line-height: 1.55 }
.records { display: grid; grid-template-columns: repeat(auto-fit, minmax(13rem, 1fr)); gap: 1.25rem 1.75rem; margin-top: 1.5rem }

figure { margin: 0 }
figcaption { display: grid; font-size: inherit }
figcaption b { color: var(--kind) }
small { color: var(--muted-foreground) }

.histogram { display: flex; gap: 1px; height: 6rem; margin: .5rem 0 1.25rem; border-bottom: 1px solid var(--border) }
.histogram span { position: relative; flex: 1; display: flex; align-items: end }
.histogram i { flex: 1; border-radius: 2px 2px 0 0; background: var(--kind) }
.histogram small { position: absolute; top: 100%; left: 50%; translate: -50% }

details { margin-top: 1rem }
.figures :global(td) { padding-block: .2rem; height: auto }
