p { max-width: 46rem; white-space: pre-line }

/* As a container, a wide table can't widen the grids that it's in. */
.pasted-table { container-type: inline-size; overflow-x: auto; margin-block: .25rem }
table { width: max-content; font-variant-numeric: tabular-nums }
td { max-width: min(30rem, 90cqi); padding: .25rem 1.25rem .25rem 0; vertical-align: top; overflow-wrap: anywhere }
td:empty { height: calc(1lh + .5rem) }

/* Paper can't scroll, so there the cells wrap. */
@media print {
  table { width: auto }
  td { padding-right: .5rem }
}
