.chart { position: relative; user-select: none }
.chart > svg { display: block; width: 100%; height: 432px }

/* A rim of baize keeps each label readable where the line runs behind it. */
.chart :global(text) { paint-order: stroke; stroke: var(--baize); stroke-width: 4px; stroke-linejoin: round }
