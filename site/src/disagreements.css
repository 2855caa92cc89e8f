.disagreement, .remark { display: grid; gap: .4rem }
.disagreement > p { max-width: none; margin: 0 }

ul { margin: .5rem 0 0; padding: 0; font-size: .875rem }
li { --track-height: 1.6rem; display: grid; grid-template-columns: 10rem minmax(0, 1fr) 5.25rem; column-gap: .75rem; align-items: center }
.name { overflow: hidden; text-overflow: ellipsis; white-space: nowrap }
.figure { font-variant-numeric: tabular-nums; text-align: end; white-space: nowrap }
.mine { font-weight: 650 }

/* The rows' tracks join up into one plot. */
li :global(.track), li .gap { border-radius: 0 }
li .gap { --span-color: var(--gap-color) }
li .own { --span-color: var(--muted-foreground); inset-block: 28% }
.mine .own { --span-color: var(--primary) }
.ticks { grid-column: 2; margin-top: .4rem }

@media (width < 40rem) {
  li { grid-template-columns: 4.5rem minmax(0, 1fr) 4.25rem; column-gap: .4rem; font-size: .75rem }
  .ticks :global(span:nth-child(even)) { display: none }
}
