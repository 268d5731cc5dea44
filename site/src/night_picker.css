.nights { display: flex; flex-wrap: wrap; align-items: center; gap: .4rem .5rem; padding: .75rem 1.25rem 1rem; border-top: 1px solid #f4ecd81f }
label { display: flex; align-items: center; gap: .5rem; margin-right: .5rem; color: var(--faint-chalk) }
select { width: 10rem; color: var(--chalk) }
small { color: var(--faint-chalk) }
button { max-width: 100%; height: auto; min-height: 2rem; white-space: normal; overflow-wrap: anywhere }
button[aria-current="true"] { background: var(--chalk); color: var(--baize) }

@media (max-width: 40rem) { .nights { padding-inline: .75rem } }
