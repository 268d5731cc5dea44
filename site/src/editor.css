.editor { width: min(52rem, 100vw - 1rem); max-width: none; padding-bottom: 0; scroll-padding-bottom: 7rem }
form { max-width: none }
h2 { font-size: 1.5rem }
.heading { display: grid; grid-template-columns: repeat(4, minmax(0, 1fr)); gap: .75rem }

footer {
  position: sticky;
  bottom: 0;
  display: flex;
  flex-wrap: wrap;
  justify-content: end;
  gap: .5rem;
  padding-block: .75rem 1rem;
  border-top: 1px solid var(--border);
  background: var(--popover);
}

.problem { flex-basis: 100% }
.delete { margin-right: auto }

@media (max-width: 40rem) {
  .editor { padding-inline: .75rem }
  .heading { grid-template-columns: repeat(2, minmax(0, 1fr)) }
}
