.own-ranges { display: grid; gap: 1.25rem; margin: 0 0 .75rem; padding: 0 }
.own-ranges li { display: flex; flex-wrap: wrap; gap: .5rem 1rem; align-items: center }
.own-ranges :is(button, .button) { min-width: 5.5rem }

.what { display: grid; flex: 1 1 0 }
.figure { font-size: 1.15rem; font-weight: 650; white-space: nowrap }
.bar { --track-height: .6rem; flex-basis: 100% }

.unsettled { --span-color: color-mix(in oklab, var(--primary) 22%, transparent) }
.unsettled .figure { color: var(--muted-foreground); font-weight: 400 }

@media (width < 40rem) {
  .what { flex-basis: 100% }
  .figure { flex: 1 }
}
