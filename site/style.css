@import "stet/look";

@palette { color: #1d6045; gray: warm }

:root {
  --font-heading: "Iowan Old Style", "Palatino Linotype", Palatino, Georgia, "Liberation Serif", serif;
  --paper: light-dark(#f7f2e6, #141815);
  --baize: #123528;
  --chalk: #f4ecd8;
  --faint-chalk: #a9c0b1;
  --play: light-dark(#1a6fa3, #72c7f2);
  --hand: light-dark(#a36a00, #f6c453);
  --crib: light-dark(#c23b34, #ff8577);
}

html { background: var(--paper) }

.kind-play { --kind: var(--play) }
.kind-hand { --kind: var(--hand) }
.kind-crib { --kind: var(--crib) }

.page { max-width: 84rem; margin-inline: auto; padding: 1.25rem clamp(.75rem, 3vw, 2rem) 3rem; display: grid; gap: 1.25rem }
.page > * { min-width: 0 }

h2, h3 { font-family: var(--font-heading) }

.masthead { display: flex; flex-wrap: wrap; gap: .75rem 1.5rem; align-items: center; justify-content: space-between }
.masthead h1 { font-size: clamp(1.75rem, 4vw, 2.5rem); line-height: 1.1; letter-spacing: -.01em }
.masthead h1 em { color: var(--primary-text) }
.masthead p { color: var(--muted-foreground); margin-top: .25rem }

/* The trace lies on a card table, which is dark whatever the page round it is. A data table has a
   <div> of this class too. */
section.table-top {
  --play: #72c7f2;
  --hand: #f6c453;
  --crib: #ff8577;
  --background: #0c271d;
  --card: #0c271d;
  --popover: #0c271d;
  --muted: #0c271d;
  --secondary: #24503e;
  --accent: #2f614c;
  --muted-foreground: var(--faint-chalk);
  background: var(--baize);
  color: var(--chalk);
  border-radius: 14px;
  scroll-margin: .75rem;
  box-shadow: 0 0 0 1px #0003, 0 10px 30px -12px #0b2018aa;
}

.panels { display: grid; grid-template-columns: repeat(auto-fit, minmax(min(100%, 30rem), 1fr)); gap: 1.25rem }

.panel {
  display: grid;
  grid-template-columns: minmax(0, 1fr);
  align-content: start;
  gap: 1rem;
  padding: clamp(.85rem, 2vw, 1.35rem);
  border: 1px solid var(--border);
  border-radius: 14px;
  background: var(--card);
}

.panel > header { display: flex; flex-wrap: wrap; align-items: center; justify-content: space-between; gap: .25rem 1rem; min-height: 2rem }
.panel h2 { font-size: 1.35rem }
.panel tr { --row-background: var(--card) }

.report { font: 1.15rem/1.4 var(--font-heading) }
.net { display: flex; align-items: center; gap: .9rem }
.net strong { font: 700 2.4rem/1 var(--font-heading); white-space: nowrap }

.no-games { display: grid; justify-items: center; gap: .75rem; padding: 5rem 1.5rem; text-align: center }
.no-games h2 { font-size: 1.75rem }

.sample-note { margin-block: -1rem -.25rem; color: var(--muted-foreground) }

/* A notice may quote any number of a file's headings, of any length, and its × has to stay in reach. */
.toasts [data-kind] { max-height: 40dvh; overflow-y: auto; overflow-wrap: anywhere; align-items: safe center }

@media (max-width: 40rem) {
  .sample-note { margin-top: -.5rem }
  .panel :is(.teams, .deals, .figures, .games) :is(th, td) { min-width: 0; padding-inline: .2rem; font-size: 13px; white-space: normal }
  .panel :is(.teams, .deals, .figures, .games) th button { padding-inline: 0; margin-inline: 0 }
  .panel .teams tr > :nth-child(2) { display: none }
}
