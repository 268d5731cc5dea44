text { text-anchor: middle; font-size: 12px; fill: var(--faint-chalk) }
.end { text-anchor: start }

.season-rule { fill: none; stroke: var(--chalk); stroke-opacity: .3 }
text.season { font-family: var(--font-heading); font-size: 15px; fill: var(--chalk) }

.name { font-size: 13px }
.name.winner { fill: var(--chalk); font-weight: 700 }
.deal-rule { stroke: var(--chalk); stroke-opacity: .1 }

.count text { fill: var(--kind) }
.swing { font-size: 15px; font-weight: 700 }

.turn { fill: var(--kind); stroke: var(--baize); stroke-width: 1.2 }

.flag circle { fill: none; stroke: #fff; stroke-width: 2 }
.flag text { font-size: 13px; font-weight: 700; fill: var(--chalk) }
