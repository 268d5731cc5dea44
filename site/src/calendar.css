text { text-anchor: middle; font-size: 12px; fill: var(--chalk) }
.result { font-size: 11px; fill: var(--faint-chalk) }
.bands { fill: var(--chalk); fill-opacity: .06 }
.tick { stroke: var(--faint-chalk) }
