.standings :global(:is(th, td)) { min-width: 0; white-space: normal }
.standings :global(td) { padding-block: .3rem; height: auto }

@media (max-width: 40rem) {
  .standings :global(:is(th, td)) { padding-inline: .15rem; font-size: 13px }
  .team-table :global(th) { font-size: 11px }
}
