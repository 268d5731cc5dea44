path { fill: none }

.grid line { stroke: var(--chalk); stroke-opacity: .1 }
.grid .even { stroke-opacity: .4; stroke-dasharray: 2 4 }

.area { fill: var(--chalk); fill-opacity: .13 }
.line { stroke: var(--chalk); stroke-opacity: .8; stroke-linejoin: round; stroke-linecap: round }
.stroke { stroke: var(--kind); stroke-linecap: round }
.bars { stroke: var(--kind) }

/* This dims whatever runs behind the axis's labels. */
.gutter { fill: var(--baize); fill-opacity: .8 }
.axis text { font-size: 11px; fill: var(--faint-chalk) }
