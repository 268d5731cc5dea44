.won { fill: var(--kind); fill-opacity: .9 }
.drawn { fill: var(--faint-chalk) }
path.open { fill: none; stroke: var(--faint-chalk) }

.tiles text { text-anchor: middle; font-size: 11px; font-weight: 600; fill: var(--baize); stroke-opacity: 0 }
.tiles text.open { fill: var(--chalk) }
