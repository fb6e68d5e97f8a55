@import "stet/look";
@palette { color: #6cc8f0; gray: cool }

:root { --font-size: 14px; --font-heading: Georgia, "Iowan Old Style", serif; }
:root, body, main { background: #15141f; }

main {
  display: grid;
  grid-template-columns: minmax(0, calc((100dvh - 6rem) * 124 / 84)) 24rem;
  grid-template-rows: auto auto 1fr;
  grid-template-areas: "kitchen title" "kitchen aside" "argument aside";
  justify-content: center;
  align-items: start;
  gap: 0.5rem;
  padding: 0.5rem;
}

main > hgroup { grid-area: title; padding: 0.9rem 0.9rem 0; }
.kitchen { grid-area: kitchen; }

.stage { position: relative; aspect-ratio: 124 / 84; container-type: inline-size; user-select: none; }
.stage canvas { position: absolute; width: 100%; height: 100%; touch-action: none; }
.stage .alert { position: absolute; inset: 40% 15% auto; }
.can-grab { cursor: grab; }
.can-grab:active { cursor: grabbing; }

.pin { position: absolute; translate: -50% -50%; white-space: nowrap; pointer-events: none; font-size: max(9px, 1.3cqw); line-height: 1.25; }
.tag { display: grid; justify-items: center; margin: 0; padding: 0.3em 0.7em; border-radius: 0.5em; color: #241f30; background: #fbf3df; box-shadow: 0 2px 8px #0008; }
.tag small { color: #5a5068; font-size: 0.88em; }

.keyed { display: none; pointer-events: none; }
canvas:focus-visible + .keyed { display: block; }
.keyed small { position: absolute; inset: auto 0 0; text-align: center; color: #f6e7c6; background: #15141fd8; }
.ring { display: block; width: 1.6em; height: 1.6em; border: 2px solid #fff; border-radius: 50%; box-shadow: 0 0 0 2px #241f30; }
.ring.holding { background: #fff; scale: 0.6; }

.frost { margin: 0; font-size: 0.8rem; line-height: 1.3; color: #6cc8f0; }
.frost .idle { visibility: hidden; }

.controls { display: flex; flex-wrap: wrap; justify-content: space-between; gap: 0.5rem 0.6rem; }
.frost, .frost + .controls { padding: 0 max(1.6%, 0.9rem); }
.controls .row { --gap: 0.4rem; min-height: 2.2rem; }
.controls button { padding-inline: 0.4rem; font-size: 0.8rem; }
.controls .primary { min-width: 6.6rem; }
.controls [aria-pressed="true"] { color: #241f30; background: #f6e7c6; }
.sliders { display: flex; gap: 0.9rem; }
.controls input[type="range"] { width: 6rem; }
.notice { align-items: center; margin: 0; }

aside { grid-area: aside; display: grid; grid-template-columns: minmax(0, 1fr); gap: 1rem; padding: 0.5rem 0.9rem 0.9rem; }
h1 { font-size: 1.7rem; color: #f6e7c6; }
h2 { margin: 0 0 0.4rem; font: 600 0.9rem var(--font-sans); }

.level-top { --ink: #ff8fa3; }
.level-upper { --ink: #f5e58a; }
.level-lower { --ink: #7fe8c8; }
.level-bottom { --ink: #86b8ff; }
.door { --ink: #3a3756; }
.motor { --ink: #ffb040; }
.taken { --ink: #6cc8f0; }
.given { --ink: #ff8266; }

.shelf { display: block; translate: -50%; padding: 0.05em 0.4em; border-radius: 1em; font-weight: 600; color: var(--ink); background: #11162ae8; }
.shelf, .tag, .balance { font-variant-numeric: tabular-nums; }

.chart { display: block; width: 100%; fill: none; }
.chart :is(path, polyline) { stroke: var(--ink); }
.chart polyline { stroke-width: 1.8; stroke-linejoin: round; }
.chart line { stroke: #ffffff1c; }
.chart .warm { stroke: #ffffff55; stroke-dasharray: 2 4; }
.chart text { fill: var(--muted-foreground); font-size: 10px; text-anchor: end; }

.legend { display: flex; flex-wrap: wrap; justify-content: space-between; margin: 0.2rem 0 0; padding: 0; list-style: none; font-size: 0.75rem; }
.legend li { margin: 0; }
.legend li::before { content: ""; display: inline-block; width: 0.7em; height: 0.7em; margin-right: 0.35em; border-radius: 2px; background: var(--ink); }

.balance { display: grid; grid-template-columns: repeat(3, 1fr); gap: 0.9rem; margin: 0; text-align: center; }
.balance div { position: relative; }
.balance dt { font-size: 0.75rem; font-weight: 400; color: var(--muted-foreground); }
.balance dd { margin: 0; font-size: 1.1rem; font-weight: 600; color: var(--ink); }
.balance div::before { position: absolute; left: -0.75rem; bottom: 0.15rem; }
.balance .motor::before { content: "+"; }
.balance .given::before { content: "="; }

.key { display: flex; justify-content: space-between; padding-top: 0.7rem; font-size: 0.75rem; color: var(--muted-foreground); background: var(--colors) top / 100% 0.45rem no-repeat; }
.key.halos { --colors: linear-gradient(to right in srgb-linear, #3df5a0, #ffe838 16.7%, #ff3030 50%, #d838ff); }
.key.heat { --colors: linear-gradient(to right in srgb-linear, #f0fcff, #6ce0f5, #2088f0, #4838c8, #2c1028, #e04828, #ffc838, #ffffe0); }

.openings { margin-bottom: 0.4rem; --row-background: #15141f; }
.openings :is(th, td) { height: auto; padding: 0.3rem; font-size: 0.75rem; white-space: nowrap; background: none; }
.openings :is(th, td:first-child) { white-space: normal; line-height: 1.2; }
.openings td:first-child { min-width: 5.4rem; overflow-wrap: anywhere; }

#argument { grid-area: argument; display: flex; flex-wrap: wrap; align-items: start; gap: 0.8rem 1.5rem; padding: 1.2rem max(1.6%, 0.9rem); }
#argument > * { flex: 1 1 24rem; min-width: 0; }
#argument > hgroup { flex-basis: 100%; }
#argument h2 { font: 600 1.3rem var(--font-heading); color: #f6e7c6; }

.parties, .pair { display: grid; grid-template-columns: repeat(2, minmax(0, 1fr)); gap: 0.4rem; }
.party-a { --ink: #f5c26b; }
.party-b { --ink: #c4a8ff; }
.party { display: grid; align-content: start; gap: 0.5rem; min-width: 0; margin: 0; padding: 0.3rem 0.5rem 0.6rem; border: 1px solid var(--ink); border-radius: var(--radius); }
.party > legend { padding: 0 0.3rem; font-weight: 600; color: var(--ink); }
.party :is(input, select) { width: 100%; min-width: 0; padding-inline-start: 0.4rem; }
.length { display: block; min-width: 0; margin: 0; padding: 0; border: 0; }
.length legend { margin: 0 0 0.4rem; padding: 0; }
.length .input { align-items: center; gap: 0.2rem; padding-inline: 0 0.4rem; }
.length .input input { padding-inline: 0.4rem 0; }
.length:disabled { opacity: 0.5; }

.results { display: grid; grid-template-columns: minmax(0, 1fr); gap: 0.6rem; padding-top: 0.6rem; }
.results p { margin: 0; }
.results .row { flex-wrap: nowrap; }
.results .row button { flex: none; min-width: 6rem; }
.verdict { font-weight: 600; color: #f6e7c6; }
.verdict.warning { color: #ffb040; }
.figures { --row-background: #15141f; }
.figures table { table-layout: fixed; }
.figures :is(th, td) { height: auto; padding: 0.35rem 0.3rem; font-size: 0.85rem; line-height: 1.25; white-space: normal; background: none; }
.figures :is(th, td):nth-child(2) { color: #f5c26b; }
.figures :is(th, td):nth-child(3) { color: #c4a8ff; }
.figures strong { font-size: 1.1rem; font-weight: 600; }

@media (max-width: 900px) {
  main { grid-template: "title" "kitchen" "aside" "argument" / minmax(0, 1fr); padding: 0; }
}

/* A swipe on the picture doesn't scroll, so it mustn't fill a phone that's held sideways. */
@media (max-width: 900px) and (min-aspect-ratio: 5 / 4) {
  .stage { width: min(100% - 6rem, (100svh - 0.5rem) * 124 / 84); margin-inline: auto; }
}
