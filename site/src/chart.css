.chart { position: relative; user-select: none }
.chart > svg { display: block; width: 100%; height: 436px; cursor: zoom-in; touch-action: pan-y; outline-offset: -2px }
.chart > svg.held { cursor: grabbing }
.zoom { position: relative; display: grid; align-items: center; min-height: 3.25rem; padding: .25rem 9rem .25rem 1.25rem }

/* A rim of baize keeps each label readable where the line runs behind it. */
.chart :global(text) { paint-order: stroke; stroke: var(--baize); stroke-width: 4px; stroke-linejoin: round }
