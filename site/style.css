@import "stet/look";

@palette { color: #1f6b45; gray: warm }

:root {
  --radius: 10px;
  --citrus: #ee8412;
}

.brand { display: inline-flex; align-items: center; gap: .5rem; font-weight: 700; color: inherit; text-decoration: none }
.brand svg { width: 1.6rem; height: 1.6rem; color: var(--citrus) }
.me { display: flex; align-items: center; gap: .5rem; line-height: 1.2; color: inherit; text-decoration: none }
.me small { display: block; color: var(--muted-foreground) }
.short-form { max-width: 28rem }

/* Signing in */
.welcome { display: flex; flex-wrap: wrap; place-content: center; align-items: center; gap: 2rem 5rem; min-height: 100dvh; padding: 1.5rem }
.welcome > .stack { max-width: 27rem; margin: 0 }
.welcome h1 { font-size: 2.25rem; line-height: 1.15 }
.sign-in { width: 100%; max-width: 24rem; margin-inline: auto }
.signed-out { visibility: hidden }
.sign-in-again { width: 26rem; border: 0; background: none; box-shadow: none }
.sign-in-again[open] { display: grid; gap: 1rem }
.sign-in-again > .row { order: -1 }
.sign-in-again::backdrop { background: var(--background) }

/* Parts that several screens use */
.chips { display: flex; flex-wrap: wrap; gap: .3rem }
.cards { display: grid; grid-template-columns: repeat(auto-fill, minmax(min(100%, 17rem), 1fr)); gap: .75rem }
.cards > .card { --gap: .5rem; margin: 0; padding: 1rem; align-content: start }
.tools { display: inline-flex; margin-inline-start: auto }
.fields { display: grid; grid-auto-flow: column; grid-auto-columns: minmax(0, 1fr); gap: .75rem }
