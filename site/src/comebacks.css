.scope { margin-bottom: .6rem }
.comebacks { display: grid; grid-template-columns: repeat(auto-fill, minmax(min(100%, 20rem), 1fr)); gap: .85rem; list-style: none; margin: 0; padding: 0 }

button {
  display: grid;
  grid-template-columns: auto minmax(0, 1fr);
  align-items: center;
  align-content: start;
  gap: .15rem 1rem;
  width: 100%;
  height: 100%;
  padding: .85rem 1rem;
  border: 1px solid var(--border);
  border-radius: 10px;
  text-align: start;
  white-space: normal;
}

button:hover { border-color: var(--primary); background: var(--paper) }

.odds { display: grid }
.odds b { font: 700 2rem/1 var(--font-heading) }
.who, .how { grid-column: 1 / -1 }
small { color: var(--muted-foreground) }

svg { width: 100%; height: auto }
path { fill: none; stroke-linecap: round; stroke-linejoin: round }
.even { stroke: var(--muted-foreground); stroke-dasharray: 1 4 }
.line { stroke: var(--primary-text); stroke-width: 1.6 }
.turn { stroke: var(--kind); stroke-width: 4 }
