.standings :global(:is(th, td)) { min-width: 0; white-space: normal }
.standings :global(td) { padding-block: .3rem; height: auto }

@media (max-width: 40rem) {
  .standings :global(:is(th, td)) { padding-inline: .15rem; font-size: 13px }
  .team-table :global(th) { font-size: 11px }
}

.player-table { container-type: inline-size }
.player-table :global(:is(th, td)) { padding-inline: .3rem }
.player-table :global(td:nth-child(-n + 2)) { min-width: 5.5rem; overflow-wrap: anywhere }
.player-table :global(th button) { height: auto; margin: 0; padding: 0 }
.player-table :global(th button span) { width: min-content; white-space: normal; text-align: end }

/* Where eight columns would be cramped, the player and the team go on a line above the figures. */
@container (max-width: 33rem) {
  .player-table :global(tr) {
    display: grid;
    grid-template-columns: 28fr 30fr 54fr 50fr 60fr 44fr;
    align-items: end;
    padding-block: .3rem;
    border-bottom: 1px solid var(--border);
  }

  .player-table :global(tr > :is(th, td)) { padding: 0; height: auto; border: 0; box-shadow: none }
  .player-table :global(tr > :nth-child(-n + 2)) { grid-column: span 3 }
  .player-table :global(tr > :nth-child(2)) { text-align: end; color: var(--muted-foreground) }
  .player-table :global(td:first-child) { font-weight: 600 }
  .player-table :global(th) { font-size: 11px }
  .player-table :global(th:nth-child(n + 3)) { padding-inline-start: .3rem }
  .player-table :global(th button) { flex-direction: column-reverse; align-items: end; gap: 0 }
}
