.wording { max-width: 52rem }
.wording textarea { min-height: 6rem }

.outcome-fields { display: grid; flex: 1; grid-template-columns: 2fr 3fr auto; gap: .5rem; align-items: start }
.outcome-fields input { width: 100% }

@media (width < 40rem) {
  .outcome-fields { grid-template-columns: 1fr auto }
  .definition { grid-area: 2 / 1 / 3 / 3 }
}
