/* A box that's too short for the drawing cuts off the oldest rows, so the names keep their size. */
.belt { display: block; width: 100%; height: 100%; min-height: calc(var(--drawing-height) * 1px); mask-image: linear-gradient(to right, transparent, black 8%) }
.belt:focus { outline: none }
.belt:focus-visible { outline: 2px solid var(--gold); outline-offset: -2px }
.cloth { transition: translate 220ms ease-out }

.fringe { fill: none; stroke-width: 2.2 }
.cord { stroke: #8a7358; stroke-width: 5 }
.ring { stroke: #b98f45; stroke-width: 6 }
.knot { fill: var(--linen) }

.unwinds, .chosen { fill: var(--gold) }
.name { translate: 0 calc(var(--line-of-two) * 15px) }
text { fill: var(--muted-foreground); font-size: 12px; text-anchor: middle }
.newest text { fill: var(--linen); font-weight: 700 }

.woven { cursor: pointer }
.woven:hover { filter: brightness(1.25) }
.target { fill: transparent }

/* Stitches reach into the row before, and mustn't take a press that's meant for that. */
.woven + .woven :global(.stitches) { pointer-events: none }

/* A phone draws the belt at about half size. Its names are larger, and reach into the padding. */
@media (width < 30rem) {
  .belt { min-height: 15rem; padding: 0 0.75rem 2rem 0; overflow: visible }
  .name { translate: 0 calc(7px + var(--line-of-three) * 28px) }
  text { font-size: 23px }
}
