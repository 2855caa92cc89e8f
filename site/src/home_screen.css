.cards { display: grid; grid-template-columns: repeat(auto-fill, minmax(min(20rem, 100%), 1fr)); gap: 1rem; margin-top: .75rem; padding: 0; list-style: none }
.cards li { display: grid; margin: 0 }

.card { display: flex; flex-direction: column; gap: .5rem; color: inherit; text-decoration: none }
.card > * { margin: 0 }
.card:hover { border-color: var(--primary) }
.card h3 { flex: 1; font-size: 1.1rem }
.card progress { width: 100% }
.awaited { border-color: color-mix(in oklab, var(--primary) 45%, var(--border)); background: color-mix(in oklab, var(--primary) 4%, var(--card)) }
.supposed { display: block; color: var(--muted-foreground); font-weight: 500 }
