@import "stet/look";

@palette { color: #1f6b45; gray: warm }

:root {
  --radius: 10px;
  --citrus: #ee8412;
  --quiet: light-dark(#d9efe0, #1c3a2a);
  --blue: light-dark(#3b55b5, #93a7f5);
  --change: var(--blue);
}

.brand { display: inline-flex; align-items: center; gap: .5rem; font-weight: 700; color: inherit; text-decoration: none }
.brand svg { box-sizing: content-box; width: 1.2rem; height: 1.2rem; padding: .35rem; border-radius: .55rem; background: var(--citrus); color: #fff }
.me { display: flex; align-items: center; gap: .5rem; line-height: 1.2; color: inherit; text-decoration: none }
.me small { display: block; color: var(--muted-foreground) }
.flag-count { min-width: 1.15rem; border-radius: 1rem; background: #c5281c; color: #fff; font-size: .75rem; font-weight: 700; line-height: 1.15rem; text-align: center }
@media (width < 48rem) {
  nav a { position: relative }
  .flag-count { position: absolute; top: .15rem; left: calc(50% + .55rem) }
}
.short-form { max-width: 28rem }

/* Signing in */
.welcome { display: flex; flex-wrap: wrap; place-content: center; align-items: center; gap: 2rem 5rem; min-height: 100dvh; padding: 1.5rem }
.welcome > .stack { max-width: 27rem; margin: 0 }
.welcome h1 { font-size: 2.25rem; line-height: 1.15 }
.sign-in { width: 100%; max-width: 24rem; margin-inline: auto }
.signed-out { visibility: hidden }
.sign-in-again { width: 26rem; border: 0; background: none; box-shadow: none }
.sign-in-again[open] { display: grid; gap: 1rem }
.sign-in-again > .row { order: -1 }
.sign-in-again::backdrop { background: var(--background) }

/* Parts that several screens use */
.columns { --column-width: 21rem; --gap: 2rem }
.list small { white-space: normal }
.alert { max-width: none }
.chips { display: flex; flex-wrap: wrap; gap: .3rem }
.cards { display: grid; grid-template-columns: repeat(auto-fill, minmax(min(100%, 19rem), 1fr)); gap: .75rem }
.cards > .card { --gap: .5rem; margin: 0; padding: 1rem; align-content: start }
.tools { display: inline-flex; margin-inline-start: auto }
.fields { display: grid; grid-auto-flow: column; grid-auto-columns: minmax(0, 1fr); gap: .75rem }
.badge.active { color: var(--change); background: color-mix(in srgb, var(--change) 14%, transparent) }
.legend { display: flex; flex-wrap: wrap; gap: .25rem 1rem; margin: 0; padding: 0; list-style: none; font-size: .8125rem; color: var(--muted-foreground) }
.legend li { display: flex; align-items: center; gap: .4rem; margin: 0 }
.legend i { width: 1rem; height: .7rem; border-radius: 3px }
.quiet { background: var(--quiet) }
.install { background: var(--change) }
.undo { background: repeating-linear-gradient(135deg, var(--change) 0 2px, color-mix(in srgb, var(--change) 20%, var(--card)) 2px 5px) }

/* A change */
.plan-form { max-width: 40rem }
.systems-field { display: grid; gap: .35rem }
.systems-field .field-error { flex-basis: 100%; padding: 0 .35rem .2rem }
.change-main { --gap: 2rem }
.facts { display: block }
.facts dt { font-size: .8125rem; color: var(--muted-foreground) }
.facts dd { margin: .2rem 0 1rem }
.facts dd:last-child { margin-bottom: 0 }
.undo-steps { white-space: pre-wrap; overflow-wrap: anywhere }
.fit { display: flex; height: .6rem; margin-block: .4rem; overflow: hidden; border-radius: 4px; background: var(--quiet) }
.standing { border-inline-start: 5px solid var(--tone, var(--border)) }
.is-active { --tone: var(--blue) }
.is-danger { --tone: var(--destructive) }
.is-warning { --tone: light-dark(#94600a, #e8b659) }
.is-success { --tone: var(--primary-text) }

/* Shifts and call-offs */
.pattern { display: grid; gap: .2rem }
.pattern + .pattern { padding-top: .6rem; border-top: 1px solid var(--border) }
.pattern h3, .pattern p { margin: 0; overflow-wrap: anywhere }
.outdated { display: grid; gap: .6rem }
.outdated > p { margin: 0 }
.source { margin-inline-start: .4rem }
.choices { display: flex; flex-flow: row wrap; gap: .35rem 1rem }
.counts { display: grid; grid-template-columns: repeat(3, 1fr); gap: .5rem; text-align: center }
.counts span { padding: .6rem; border-radius: var(--radius); background: var(--muted) }
.counts b { display: block; font-size: 1.5rem; line-height: 1.2 }
.preview > p { margin: 0; outline: 0 }
.preview li + li { margin-top: .35rem }
.preview h3 { margin: 0 0 .25rem; font-size: .875rem }
.preview ul { margin: 0; padding: 0; list-style: none; font-size: .875rem }

/* The calendar */
.attention { --gap: .5rem }
.attention a { padding: .7rem 1rem; color: inherit; text-decoration: none }
.toolbar { justify-content: space-between; gap: .75rem }
.toolbar select { width: auto }
.times { --popover-width: max-content; max-width: calc(100vw - 1rem); padding: .5rem .75rem; font-size: .875rem; white-space: normal }
