@import "stet/look";
@palette { color: #6cc8f0 }

:root { --font-size: 14px; --font-heading: Georgia, "Iowan Old Style", serif; }
:root, body, main { background: #15141f; }

main {
  display: grid;
  grid-template-columns: minmax(0, calc((100dvh - 6rem) * 124 / 84)) 24rem;
  justify-content: center;
  align-items: start;
  gap: 0.5rem;
  padding: 0.5rem;
}

.stage { position: relative; aspect-ratio: 124 / 84; container-type: inline-size; user-select: none; }
.stage canvas { position: absolute; width: 100%; height: 100%; touch-action: none; }
.stage .alert { position: absolute; inset: 40% 15% auto; }
.can-grab { cursor: grab; }
.can-grab:active { cursor: grabbing; }

.pin { position: absolute; translate: -50% -50%; white-space: nowrap; pointer-events: none; font-size: max(9px, 1.3cqw); line-height: 1.25; }
.tag { display: grid; justify-items: center; margin: 0; padding: 0.3em 0.7em; border-radius: 0.5em; color: #241f30; background: #fbf3df; box-shadow: 0 2px 8px #0008; }
.tag small { color: #5a5068; font-size: 0.88em; }

.controls { display: flex; flex-wrap: wrap; justify-content: space-between; gap: 0.5rem 1rem; padding: 0 1.6%; }
.controls .row { --gap: 0.4rem; min-height: 2.2rem; }
.controls .primary { min-width: 7.6rem; }
.controls input { width: 6.5rem; }

aside { display: grid; grid-template-columns: minmax(0, 1fr); gap: 1.2rem; padding: 0.9rem; }
h1 { font-size: 1.7rem; color: #f6e7c6; }

@media (max-width: 900px) {
  main { grid-template-columns: minmax(0, 1fr); padding: 0; }
}
