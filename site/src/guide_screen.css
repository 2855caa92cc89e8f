.steps { display: grid; grid-template-columns: repeat(auto-fit, minmax(min(18rem, 100%), 1fr)); gap: 1rem; margin: 0 0 1rem; padding: 0 }
.steps li { display: grid; gap: .25rem; align-content: start; margin: 0 }
.die { color: var(--muted-foreground); stroke-width: 1.5 }
