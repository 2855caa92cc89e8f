.disagreement, .remark { display: grid; gap: .4rem }
.disagreement > p { max-width: none; margin: 0 }

ul { margin: .5rem 0 0; padding: 0; font-size: .875rem }
li { display: grid; grid-template-columns: min(14rem, 33%) minmax(0, 1fr) 5.25rem; column-gap: .75rem; align-items: center }
.name { padding-block: .2rem; line-height: 1.2rem }
.figure { font-variant-numeric: tabular-nums; text-align: end; white-space: nowrap }
.mine { font-weight: 650 }

/* The rows' tracks join up into one plot, so each grows with its name. */
li :global(.track) { align-self: stretch; height: auto }
li :global(.track), li .gap { border-radius: 0 }
li .gap { --span-color: var(--gap-color) }
li .own { --span-color: var(--muted-foreground); inset-block: calc(50% - .35rem) }
.mine .own { --span-color: var(--primary) }
.ticks { grid-column: 2; margin-top: .4rem }

/* A phone has no room for a name beside its bar, so it goes above. */
@media (width < 40rem) {
  li { grid-template-columns: minmax(0, 1fr) 4.25rem; column-gap: .4rem; font-size: .75rem }
  li :global(.track) { height: 1.2rem }
  .name { grid-column: 1 / -1; padding-top: .75rem; line-height: 1rem }
  li :global(.marker) { inset-block: 0 }
  .ticks { grid-column: 1 }
  .ticks :global(span:nth-child(even)) { display: none }
}
