.games :global(:is(th, td)) { min-width: 0; white-space: normal }
.games :global(td) { padding-block: .3rem; height: auto; overflow-wrap: break-word }
.link { min-width: 1.5rem }
.score { white-space: nowrap }
