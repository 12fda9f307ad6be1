@import "stet/look";

@palette { color: #e3b04b; gray: warm }

:root {
  --font-heading: "Iowan Old Style", "Palatino Linotype", Palatino, Georgia, "Liberation Serif", serif;
  --linen: #eadfca;
  --gold: #e9b850;
  --clash: #ff7d6b;
  --panel: #261e19;
  --well: #362b24;
  --seam: #41342b;
}

main { display: grid; grid-template-columns: minmax(0, 1fr); gap: 1rem; max-width: 80rem; margin: 0 auto; padding: 1rem 1.5rem 3rem }
main > header { display: flex; flex-wrap: wrap; align-items: center; justify-content: space-between; gap: 0.75rem }

h1, h2 { color: var(--linen); font-weight: 500; letter-spacing: 0 }
h1 { font-size: 2rem }
h2 { font-size: 1.375rem }

.panel { border: 1px solid var(--seam); border-radius: 14px; background: var(--panel) }

.bench { container-type: inline-size; display: flex; flex-direction: column; overflow: hidden }

/* --unit is one unit of both drawings, so that their threads meet. They grow to fill a window
   that's wider than --full-length, but never shrink to fit: a narrower one has shorter ropes, until
   the warp is at its least, and then shows less of the belt. --belt-length is from sizes.stet. */
.loom {
  --warp-length: 520;
  --least-warp-length: 440;
  --full-length: calc(var(--belt-length) + var(--warp-length));
  --least-unit: 1px;
  --touch-unit: 1.1px;
  --unit: max(var(--least-unit), 100cqw / var(--full-length));
  display: grid;
  grid-template-columns:
    minmax(0, calc(var(--belt-length) * var(--unit)))
    minmax(calc(var(--least-warp-length) * var(--unit)), 1fr);
  padding: 0.25rem 0.25rem 0 0;
  background: radial-gradient(ellipse at 55% 50%, #33271f, #17110e 85%);
}

/* A finger needs each card's lane to be 24 pixels high. So --touch-unit must agree with `spacing` in
   warp.stet, whose narrowest lanes are 22 units. */
@media (any-pointer: coarse) {
  .loom { --least-unit: var(--touch-unit) }
}

.editors { display: grid; grid-template-columns: repeat(auto-fit, minmax(min(36rem, 100%), 1fr)); gap: 1rem }
.editor { display: flex; flex-direction: column; gap: 0.875rem; padding: 1rem }
.editor footer { display: flex; flex-wrap: wrap; align-items: center; gap: 0.5rem; margin-top: auto }
.editor footer label { display: flex; align-items: center; gap: 0.5rem; margin-left: auto; white-space: nowrap }

.group-0 { --group: #eadfca }
.group-1 { --group: #8fc7e8 }
.group-2 { --group: #eaa3bd }
.group-3 { --group: #a9d68f }

@media (prefers-reduced-motion: reduce) {
  .loom * { transition: none !important; animation: none !important }
}

/* The drawings are stacked where too little of the belt would show beside the cards. A media query
   can't be shared among sheets, so all that changes with it is here, and `.bench` makes these rules
   outrank those of warp.css and controls.css. */
@media (width < 48rem), (any-pointer: coarse) and (width < 60rem) {
  .loom { --unit: var(--touch-unit); grid-template-columns: minmax(0, 1fr) }

  /* Under the belt, the warp is only as high as its cards need. */
  .bench .warp { height: auto; padding-block: 1.75rem }

  /* The buttons go above the drawings, to stay on the first screen. */
  .bench .controls { order: -1; border-top: 0 }
  .bench .controls > button { flex: 1 1 40% }
  .bench .doing { order: 1; margin: 0 }
  .bench .doing strong { display: block }
}

@media (width < 40rem) {
  main { padding-inline: 0.5rem }
}
