.contradiction { --gap: .5rem }
.contradiction ul { margin: 0 }
.contradiction p { max-width: none }
.room { display: block }

.gauge { --span-color: var(--warning); display: grid; gap: .5rem }
.gauge.fits { --span-color: var(--success) }
.ends { display: grid; grid-template-columns: 1fr auto 1fr; color: var(--muted-foreground); font-size: .75rem }
.ends :last-child { text-align: end }
