.offer { display: flex; gap: 1rem; align-items: center }

.side {
  --tone: var(--primary-text);
  display: grid;
  flex: 1 1 0;
  grid-template-rows: auto auto 1fr;
  gap: .75rem;
  align-self: stretch;
  justify-items: center;
  padding: 1.25rem;
  border: 2px solid var(--border);
  border-radius: calc(var(--radius) * 2);
  background: var(--card);
  text-align: center;
}

.side.lottery { --tone: var(--lottery) }
.side .eyebrow { color: var(--tone) }

/* On a touch screen a hover would linger, and seem to favor the last choice. */
@media (hover: hover) {
  .side:hover { border-color: var(--tone); background: color-mix(in oklab, var(--tone) 5%, var(--card)) }
}

.terms { display: grid; gap: .25rem; align-content: start; align-self: start }
.terms strong { font-size: 1.35rem; line-height: 1.25 }
.terms span { color: var(--muted-foreground) }

.picture { width: 100% }
.picture :global(svg) { width: 100%; height: 11rem }
.cone { fill: light-dark(#78716c, #6b645f) }
.cap { fill: light-dark(#44403c, #a8a29e) }
.ball { fill: var(--border) }
.ball.winner { fill: var(--lottery) }

.settled { display: grid; gap: .75rem; justify-items: center; padding-block: 2.5rem; text-align: center }
.settled strong { font-size: 3rem; line-height: 1.1 }

.drawing { --track-height: 1.5rem; display: grid; gap: .4rem }
.history { margin: 0; font-size: .9rem }

@media (width < 40rem) {
  .offer { gap: .5rem }
  .side { padding: .75rem .5rem }
  .side .eyebrow { font-size: .7rem }
  .terms strong { font-size: 1.05rem }
  .picture :global(svg) { height: 7rem }
}
