.key { display: flex; flex-wrap: wrap; gap: .25rem 1rem; list-style: none; margin: 0; padding: 0; font-size: 13px }
li { display: flex; align-items: center; gap: .4rem }
i { width: 14px; height: 4px; border-radius: 2px; background: var(--kind, var(--chalk)) }
.dot { width: 9px; height: 9px; border-radius: 50% }
.tile { width: 11px; height: 11px; border-radius: 1px }
.drawn { background: var(--faint-chalk) }
.open { background: none; border: 1px solid var(--faint-chalk) }
.hint { color: var(--faint-chalk); margin-inline: auto }
@media (max-width: 60rem) { .hint { display: none } }
