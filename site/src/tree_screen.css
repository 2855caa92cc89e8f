/* `--step` is the length of a twig, and `--middle` is how far down its row it joins. */
.tree { --step: 1.25rem; --middle: 1.25rem; --line: 2px solid var(--muted-foreground); display: grid; gap: 1.5rem; max-width: 58rem; print-color-adjust: exact }

.asked {
  display: flex;
  flex-wrap: wrap;
  gap: .1rem .75rem;
  align-items: center;
  padding: .5rem .75rem;
  border: 1px solid var(--border);
  border-radius: var(--radius);
  background: var(--card);
  break-inside: avoid;
  break-after: avoid;
}

.supposed { flex-basis: 100% }
.asked a { font-size: 1.15rem; font-weight: 650 }

ul { margin: 0; padding: 0; padding-inline-start: var(--step); list-style: none }
li { position: relative; margin: 0; padding-inline-start: var(--step) }
li > .node { position: relative; margin-inline-start: var(--step); padding-block-end: .5rem; padding-inline-start: var(--step) }

/* An outcome hangs from its question by an elbow, and so does a follow-up from its outcome. */
:is(li, li > .node)::before, :is(li, li > .node):not(:last-child)::after {
  content: "";
  position: absolute;
  inset-block: 0;
  inset-inline-start: 0;
  border-inline-start: var(--line);
}

:is(li, li > .node)::before { width: var(--step); height: var(--middle); border-block-end: var(--line) }

.outcome { display: flex; flex-wrap: wrap; gap: 0 .75rem; align-items: baseline; justify-content: end; padding: .35rem 0 .35rem .35rem; break-inside: avoid }
.name { flex: 1 1 7rem; font-size: 1.1rem; font-weight: 550 }
.plot { align-self: center; width: min(12rem, 12vw) }
.bar { height: 100%; min-width: 2px; border-radius: 3px; background: var(--primary) }

.figure { min-width: 7.5rem; color: var(--muted-foreground); font-size: .8rem; text-align: end }
.figure strong { color: var(--foreground); font-size: 1.15rem; font-variant-numeric: tabular-nums; white-space: nowrap }
.overall { min-width: 10rem; padding-inline: .4rem; border-radius: var(--radius); background: var(--muted) }

/* Pooled odds keep to their own column, even with no overall odds beside them. */
.pooled:last-child { margin-inline-end: 10.75rem }

@media (width < 40rem) {
  .tree { --step: .4rem }
  li > .node { margin-inline-start: 0; padding-block-start: .4rem; padding-inline-start: 0 }
  li > .node::before { inset-inline-start: .8rem; height: .4rem; border-block-end: 0 }
  .name { flex-basis: auto }
  .figure { min-width: 0 }
  .pooled:last-child { margin-inline-end: 0 }
  .asked a, .name, .figure strong { font-size: 1rem }
}
