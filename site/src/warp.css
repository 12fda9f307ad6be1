/* --unit and the sizes are set on .loom. style.css has the rule for a warp that's under the belt. */
.warp { display: flex; align-items: center; height: calc(var(--drawing-height) * var(--unit)) }
.cards { flex: none; width: calc(var(--cards-length) * var(--unit)); height: calc(var(--drawing-height) * var(--unit)); margin-block: calc(var(--drawing-height) / -2 * var(--unit)); overflow: visible; pointer-events: none }

.lanes { position: relative; flex: 1; display: grid; grid-template-columns: minmax(0, 1fr) repeat(5, auto); color: var(--muted-foreground); font-size: max(12px, 11 * var(--unit)); font-variant-numeric: tabular-nums; line-height: 1.2; text-align: right; white-space: nowrap }
.lane { display: grid; grid-column: 1 / -1; grid-template-columns: subgrid; align-items: center; height: calc(var(--spacing) * var(--unit)) }
.heading { position: absolute; right: 5.6em; bottom: calc(100% + 0.3em) }

.threads { fill: none; stroke-width: 1.2; stroke-opacity: 0.5 }
.threads .top { stroke-width: 2.4; stroke-opacity: 1 }
.rope { width: 100%; height: calc(20 * var(--unit)); fill: none; stroke-width: calc(2.6 * var(--unit)); stroke-opacity: 0.4; stroke-linecap: round; stroke-linejoin: round }
.rope .near { stroke-opacity: 1 }
.rope path { vector-effect: non-scaling-stroke }
.post { align-self: stretch; width: 0.8em; margin-block: -0.5px; background: #8a6440 }
.lane:first-of-type .post { border-top-left-radius: 0.4em; border-top-right-radius: 0.4em }
.lane:last-of-type .post { border-bottom-left-radius: 0.4em; border-bottom-right-radius: 0.4em }

.face { transition: rotate 220ms ease-out }
.face rect { fill: #dcc9a3; stroke: #5d4730 }
.face circle { stroke: #3a2b1d }

.note { fill: #33251a; font-size: 10px; font-weight: 700; text-anchor: middle }
.tally { min-width: 4.9em; padding-left: 0.4em }
.twist { min-width: 2.4em; padding-right: 0.3em; color: var(--gold); font-size: 1.15em; font-weight: 700 }
.twist.zero { color: var(--linen) }

/* A button fills its lane's height, so that a touch can't fall between two. */
button { display: grid; place-content: center; width: 2.6em; min-width: 0; height: 100%; min-height: 0; padding: 0; border: 1px solid transparent; border-radius: 0.5em; background: var(--well) padding-box; color: var(--linen); font-size: inherit; touch-action: manipulation }
button:focus-visible { outline-offset: -2px }
button > :global(svg) { margin: 0 }
button:hover { color: var(--gold) }
button[aria-disabled="true"] { background: none; color: var(--linen); opacity: 0.25; cursor: not-allowed }
.lane:is(:hover, :focus-within) .tally { color: var(--linen) }

.threads .top { animation: ring 500ms calc(80ms + var(--progress) * var(--stroke)) ease-out }
@keyframes ring { from { stroke-width: 7 } }

.shuttle { transition: translate max(var(--stroke), 200ms) ease-in-out }
.shuttle path { fill: #b07c48; stroke: #4c331c }
.shuttle rect { fill: var(--linen) }

/* A phone makes room for the counts by showing less of the threads before the cards. */
@media (width < 30rem) {
  .cards { margin-left: calc(-78 * var(--unit)) }
  .shuttle { transform: translateX(54px) }
  .rope { stroke-width: 1.8px }
}
