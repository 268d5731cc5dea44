.chart { position: relative; user-select: none }
.chart > svg { display: block; width: 100%; height: 432px; cursor: zoom-in; touch-action: pan-y; outline-offset: -2px }
.chart > svg.held { cursor: grabbing }
.zoom { position: relative }

/* A rim of baize keeps each label readable where the line runs behind it. */
.chart :global(text) { paint-order: stroke; stroke: var(--baize); stroke-width: 4px; stroke-linejoin: round }
