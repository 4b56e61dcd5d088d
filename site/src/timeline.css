.timeline { --date-width: 7rem; --name-width: 6.5rem; border: 1px solid var(--border); border-radius: var(--radius); background: var(--card); overflow: clip; font-size: .75rem }
.hours { display: grid; grid-template-columns: repeat(8, 1fr); padding: .5rem 0 .5rem calc(var(--date-width) + var(--name-width)); color: var(--muted-foreground); font-variant-numeric: tabular-nums }

.day { display: grid; grid-template-columns: var(--date-width) minmax(0, 1fr); border-top: 1px solid var(--border) }
h3 { margin: 0; padding: .65rem 0 0 .9rem; font-size: .875rem }
h3 small { display: block; color: inherit }
.today h3 { color: var(--primary-text) }

.lanes { position: relative; display: grid; align-content: start; gap: 3px; min-height: 3.5rem; padding-block: .6rem }
.lane { position: relative; display: grid; grid-template-columns: var(--name-width) minmax(0, 1fr); line-height: 1.3rem; pointer-events: none }
.lane-name { padding-inline: .4rem .6rem; text-align: right; color: var(--muted-foreground) }
.lane-name :global(svg) { display: inline; width: .8rem; height: .8rem; margin-right: .2rem; vertical-align: -.15em }
.track { position: relative }
.bar, .caption, .lane-name { overflow: hidden; white-space: nowrap; text-overflow: ellipsis }
.bar, .caption, .now { position: absolute; inset-block: 0 }
.track .bar { border-radius: 4px; pointer-events: auto }
.bar > :global(button) { display: flex; width: 100%; height: 100%; min-height: 0; gap: 0; border-radius: inherit; outline-offset: -2px; white-space: pre }
.packing > :global(button) { justify-content: start; padding-inline: .45rem 0 }
.packing b { overflow: hidden; text-overflow: ellipsis }
.packing b + span { flex: none; max-width: 100%; overflow: hidden; padding-right: .3rem; text-overflow: ellipsis }
b { font-weight: 600 }
.packing { background: light-dark(#fbc687, #7d4712); color: light-dark(#4d2700, #ffe9d0) }

.backdrop { position: absolute; inset: 0 0 0 var(--name-width) }
.backdrop::after { content: ""; position: absolute; inset: 0; opacity: .07; pointer-events: none; background: linear-gradient(to right, var(--foreground) 1px, transparent 1px) 0 0 / 12.5% 100% }
.backdrop .quiet { color: var(--primary-text) }
.quiet > :global(button) { justify-content: center; align-items: start; padding-top: .7rem }
.from-earlier::before { content: "← " }
.goes-on::after { content: " →" }
.now { z-index: 1; width: 2px; background: var(--foreground); opacity: .55 }

.change { --change: var(--tone); color: var(--tone); text-decoration: none; pointer-events: auto }
.change .lane-name { color: inherit; font-weight: 600 }
.change:hover .caption { text-decoration: underline }
.caption { inset-inline: 0; padding-inline: .4rem }
.caption.before { text-align: right }

@media (width < 48rem) {
  .timeline { --date-width: 0rem; --name-width: 5.5rem }
  .day { display: block }
  h3 { padding-bottom: .3rem }
  h3 small { display: inline; margin-left: .4rem }
  .quiet > :global(button) { font-size: 0 }
  .packing > :global(button) { display: block; overflow: hidden; text-align: start; text-overflow: ellipsis }
}
