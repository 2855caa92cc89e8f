@import "stet/look";

/* The build works out the page's colors from this one, which is lava's. */
@palette { color: #c2410c; gray: warm }

:root {
  --lottery: light-dark(#0369a1, #56b8ec);
  --gap-color: light-dark(#fbe09c, #5c4514);
}

main { overflow-wrap: anywhere }
hgroup > p, p.alert { max-width: none }
.eyebrow { color: var(--primary-text); font-size: .8rem; font-weight: 650; letter-spacing: .06em; text-transform: uppercase }
.briefing { display: grid; gap: .5rem }
.betting { --gap: 1.25rem; width: 100%; max-width: 50rem; margin-inline: auto; outline: none }
.form-error { scroll-margin-bottom: 6rem }  /* so that it's scrolled clear of a phone's nav */
/* Her own name in the top bar is cut short, if it would push the nav aside or widen the page. */
.own-name { max-width: clamp(4rem, 100vw - 42rem, 28rem); overflow: hidden; text-overflow: ellipsis }
.back { display: flex; gap: .4rem; align-items: center }

.with-aside { display: grid; grid-template-columns: minmax(0, 1fr) 22rem; gap: 2.5rem; align-items: start }
.with-aside > .stack { gap: 2rem }

.panel li { flex-wrap: nowrap; align-items: center; gap: .6rem; padding-block: .5rem }
.panel .name { flex: 1 1 0; min-width: 0 }
.panel .list:not(:has(li)) { display: none }

.sign-in { width: 100%; max-width: 24rem; margin-inline: auto }
.signed-out { visibility: hidden }
.sign-in-again { width: 26rem; border: 0; background: none; box-shadow: none }
.sign-in-again[open] { display: grid; gap: 1rem }
.sign-in-again > .row { order: -1 }
.sign-in-again::backdrop { background: var(--background) }

@media (width < 60rem) { .with-aside { grid-template-columns: minmax(0, 1fr) } }
@media print { .unprinted { display: none } }
