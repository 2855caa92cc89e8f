.wording { max-width: 52rem }
.wording textarea { min-height: 6rem }

.outcome-fields { display: grid; gap: .5rem; margin: 0; padding: 0 }
.outcome-fields li { display: grid; grid-template-columns: 1rem 2fr 3fr auto; gap: .5rem; align-items: start }
.outcome-fields li > span { padding-top: .45rem }
.outcome-fields input { width: 100% }

@media (width < 40rem) {
  .outcome-fields { gap: 1rem }
  .outcome-fields li { grid-template-columns: 1rem 1fr auto }
  .definition { grid-area: 2 / 2 }
}
