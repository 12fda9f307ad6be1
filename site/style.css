@import "stet/look";

@palette { color: #e3b04b; gray: warm }

:root {
  --font-heading: "Iowan Old Style", "Palatino Linotype", Palatino, Georgia, "Liberation Serif", serif;
  --linen: #eadfca;
  --gold: #e9b850;
  --clash: #ff7d6b;
  --panel: #261e19;
  --well: #362b24;
  --seam: #41342b;
}

main { display: grid; grid-template-columns: minmax(0, 1fr); gap: 1rem; max-width: 80rem; margin: 0 auto; padding: 1rem 1.5rem 3rem }
main > header { display: flex; flex-wrap: wrap; align-items: center; justify-content: space-between; gap: 0.75rem }

h1, h2 { color: var(--linen); font-weight: 500; letter-spacing: 0 }
h1 { font-size: 2rem }
h2 { font-size: 1.375rem }

.panel { border: 1px solid var(--seam); border-radius: 14px; background: var(--panel) }

.bench { container-type: inline-size; display: flex; flex-direction: column; overflow: hidden }

/* --unit is one unit of both drawings, so that their threads meet. They're 700 and 520 long, but
   never shrink to fit: a narrower window has shorter ropes, and then shows less of the belt. */
.loom { --least-unit: 1px; --unit: max(var(--least-unit), 100cqw / 1220); display: grid; grid-template-columns: minmax(0, calc(700 * var(--unit))) minmax(calc(440 * var(--unit)), 1fr); padding: 0.25rem 0.25rem 0 0; background: radial-gradient(ellipse at 55% 50%, #33271f, #17110e 85%) }

/* A finger needs each card's lane to be 24 pixels high, and the narrowest lanes are 22 units. */
@media (any-pointer: coarse) {
  .loom { --least-unit: 1.1px }
}

.editors { display: grid; grid-template-columns: repeat(auto-fit, minmax(min(36rem, 100%), 1fr)); gap: 1rem }
.editor { display: flex; flex-direction: column; gap: 0.875rem; padding: 1rem }
.editor footer { display: flex; flex-wrap: wrap; align-items: center; gap: 0.5rem; margin-top: auto }
.editor footer label { display: flex; align-items: center; gap: 0.5rem; margin-left: auto; white-space: nowrap }

.group-0 { --group: #eadfca }
.group-1 { --group: #8fc7e8 }
.group-2 { --group: #eaa3bd }
.group-3 { --group: #a9d68f }

@media (prefers-reduced-motion: reduce) {
  .loom * { transition: none !important; animation: none !important }
}

/* The drawings are stacked where too little of the belt would show beside the cards. */
@media (width < 48rem), (any-pointer: coarse) and (width < 60rem) {
  .loom { --unit: 1.1px; grid-template-columns: minmax(0, 1fr) }
}

@media (width < 40rem) {
  main { padding-inline: 0.5rem }
}
