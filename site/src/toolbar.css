header { display: flex; flex-wrap: wrap; align-items: center; gap: .75rem 1.25rem; padding: 1rem 1.25rem .6rem }
hgroup { flex: 1 1 18rem; min-width: 0 }
h2 { font-size: 1.55rem; line-height: 1.2; overflow-wrap: anywhere }
hgroup p { color: var(--faint-chalk); margin-top: .15rem }

.follow { display: flex; align-items: center; gap: .5rem; color: var(--faint-chalk); min-width: 0 }
.follow select { width: 12rem; color: var(--chalk) }
.segmented [aria-pressed="true"] { background: var(--chalk); color: var(--baize) }
nav { display: flex; align-items: center; gap: .4rem }

@media (max-width: 40rem) {
  header { padding-inline: .75rem }
  .follow, nav, .follow select, .segmented, .segmented button { flex: 1 1 auto }
  nav { gap: .2rem }
  .segmented button { padding-inline: .2rem; font-size: 13px }
}

@media (max-width: 22rem) {
  .segmented button { font-size: 11px }
}
