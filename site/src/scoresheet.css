.scoresheet { display: grid; gap: .35rem }

.line { display: grid; grid-template-columns: 2rem repeat(5, minmax(0, 1fr)) 4.2rem 1.75rem; align-items: end; gap: .5rem }
.line > b, .line > .score { padding-bottom: .4rem; font-variant-numeric: tabular-nums }
.score { text-align: right; white-space: nowrap }

.titles { font-size: 13px; font-weight: 600; border-bottom: 1px solid var(--border) }
.titles > span { padding-bottom: .4rem; color: var(--kind, var(--muted-foreground)) }

.line label { gap: 1px; grid-template-columns: minmax(0, 1fr) }
.line small { overflow: hidden; text-overflow: ellipsis; white-space: nowrap; font-size: 11px }
.line input { width: 100%; min-width: 0; padding-inline: .25rem; text-align: center; font-weight: 600; color: var(--kind) }
.late input { text-decoration: line-through; color: var(--muted-foreground); background: var(--muted); border-style: dashed }

.aside { margin-left: 2.5rem }
.order, .question { padding: .5rem .75rem; border-radius: 8px; background: var(--paper); font-weight: 400 }
.question { display: flex; flex-wrap: wrap; gap: .35rem 1.5rem; min-width: 0; overflow-wrap: anywhere }
.question:focus-within { outline: 2px solid var(--primary); outline-offset: -2px }
.question legend { float: left; width: 100%; margin: 0; padding: 0 }

@media (max-width: 40rem) {
  .line { grid-template-columns: 1rem repeat(5, minmax(0, 1fr)) 3.25rem; gap: 0 .25rem }
  /* The score shares the last column with the ×, and stands above it. */
  .line:not(.titles) > :is(b, label) { grid-row: 1 / span 2 }
  .line:not(.titles) > .score { grid-area: 1 / 7; align-self: start; padding: 0; font-size: 13px; font-weight: 600 }
  .line > button { grid-area: 2 / 7; justify-self: end }
  .titles > :first-child { display: none }
  .titles { font-size: 11px }
  .titles > :nth-child(2) { grid-column: 2 }
  .aside { margin-left: 0 }
}
