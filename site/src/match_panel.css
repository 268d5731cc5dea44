.games :global(td) { padding-block: .3rem; height: auto }
.link { min-width: 1.5rem }
