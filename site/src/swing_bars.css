.bars { display: grid; gap: .5rem; list-style: none; margin: 0; padding: 0 }
.bars li { display: grid; grid-template-columns: 3.2rem 1fr 4.2rem; align-items: center; gap: 0 .5rem }
.bars .name { font-weight: 600; color: var(--kind) }
.bars b { text-align: right; font-variant-numeric: tabular-nums }
.bars small { grid-column: 2; text-align: center; color: var(--muted-foreground) }

.track { position: relative; height: 14px; border-radius: 3px; background: var(--muted) }
.track::after { content: ""; position: absolute; inset: -2px auto -2px 50%; border-left: 1px solid var(--muted-foreground) }
.track i { position: absolute; inset: 0 auto 0 50%; border-radius: 0 3px 3px 0; background: var(--kind); transition: width .2s }
.track i.loss { inset: 0 50% 0 auto; border-radius: 3px 0 0 3px }
