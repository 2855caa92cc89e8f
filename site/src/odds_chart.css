.odds { margin-block: 1rem 2rem }

ul { display: grid; gap: 1.25rem; margin: 0; padding: 0 }
li { display: grid; grid-template-columns: minmax(0, 3fr) 6.5rem minmax(0, 7fr); gap: .5rem 1.25rem; align-items: center }
/* A follow-up's rows share their columns, since the smallest overall odds run to 17 characters. */
.conditional { grid-template-columns: minmax(0, 3fr) auto minmax(0, 7fr) }
.with-overall { grid-template-columns: minmax(0, 3fr) auto auto minmax(0, 6fr) }
.conditional li { grid-column: 1 / -1; grid-template-columns: subgrid }
li:last-child { margin-top: -.75rem }

.what { display: grid; gap: .15rem; justify-items: start }
.figures { display: grid; text-align: end }
.boxed { padding: .25rem .6rem; border-radius: var(--radius); background: var(--muted); print-color-adjust: exact }
.pooled, .overall { font-size: 1.6rem; line-height: 1.2; font-variant-numeric: tabular-nums; white-space: nowrap }

.plot { --track-height: 1rem; display: grid; grid-column: -2; gap: 3px }
.thick { --track-height: 1.6rem }
.bar { height: 100%; min-width: 2px; border-radius: 3px; background: var(--primary) }
.gap { --span-color: var(--gap-color) }
.dot { width: .7rem; height: .7rem; border: 1px solid var(--card); border-radius: 50%; background: var(--foreground); opacity: .75 }
.plot .dot { position: absolute; top: 50%; translate: -50% -50% }

.legend { --gap: .25rem 1.25rem; color: var(--muted-foreground); font-size: .8rem; print-color-adjust: exact }
.legend span { display: flex; gap: .4rem; align-items: center }
.legend :is(.bar, .gap) { width: 1.25rem; height: .7rem; border-radius: 3px }
.legend .gap { background: var(--gap-color) }

@media (width < 40rem) {
  li { grid-template-columns: minmax(0, 1fr) auto }
  .conditional { grid-template-columns: minmax(0, 1fr) auto }
  .plot, .with-overall .what { grid-column: 1 / -1 }
  .with-overall .figures:not(.boxed) { text-align: start }
  .with-overall :is(.pooled, .overall) { font-size: 1.15rem }
}
