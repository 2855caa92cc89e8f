@import "stet/look";

/* The build works out the page's colors from this one. `stet doc PAGE-PARTS.look` has the other settings, and the classes. */
@palette { color: #c2410c; gray: warm }

.sign-in { width: 100%; max-width: 24rem; margin-inline: auto }
.signed-out { visibility: hidden }
.sign-in-again { width: 26rem; border: 0; background: none; box-shadow: none }
.sign-in-again[open] { display: grid; gap: 1rem }
.sign-in-again > .row { order: -1 }
.sign-in-again::backdrop { background: var(--background) }
fieldset[name=code] { display: contents }

main { overflow-wrap: anywhere }
.eyebrow { color: var(--primary-text); font-size: .8rem; font-weight: 650; letter-spacing: .06em; text-transform: uppercase }
.prose { max-width: 46rem; white-space: pre-line }
@media print { .unprinted { display: none } }

.with-aside { display: grid; grid-template-columns: minmax(0, 1fr) 20rem; gap: 2.5rem; align-items: start }
.with-aside > div { gap: 2rem }
@media (width < 60rem) { .with-aside { grid-template-columns: minmax(0, 1fr) } }

:root { --lottery: light-dark(#0369a1, #56b8ec); --gap-color: light-dark(#fbd982, #6b4f12) }
.betting { --gap: 1.25rem; width: 100%; max-width: 50rem; margin-inline: auto; outline: none }
.back { display: flex; gap: .4rem; align-items: center }
