.piece { display: grid; grid-template-columns: minmax(0, 1fr); gap: 0.25rem; padding: 0.5rem 1rem 1rem }
.totals { display: flex; flex-wrap: wrap; justify-content: center; gap: 0.25rem 2rem; text-align: center }
p { margin: 0; color: var(--muted-foreground); font-size: 0.875rem }
.planned { --part: var(--linen) }
.unwinding { --part: var(--gold) }
small { font-size: 0.875rem }
strong { color: var(--part) }

/* A row has one length, however many there are and however wide the belt is. */
.strip { --row: 1rem; display: flex; width: max-content; margin-inline: auto; padding-inline: 0.5rem }
.rows { display: flex }
.woven { position: relative; display: block; width: var(--row); min-width: 0; height: auto; min-height: 0; padding: 0; border: 0; border-radius: 5px }
.woven:hover { z-index: 1; filter: brightness(1.3) }
.woven:focus-visible { z-index: 2; outline: 2px solid white; outline-offset: -2px }

/* Stitches reach into the rows on either side, and mustn't take a press that's meant for those. */
.woven svg { display: block; width: 100%; height: auto; overflow: visible; pointer-events: none }

/* The mark is drawn over the stitches that reach in from the next row. */
.woven[aria-current="true"] { z-index: 1 }
.woven[aria-current="true"]::after { content: ""; position: absolute; inset: 1px -1px; border: 2px solid var(--gold); border-radius: 5px; box-shadow: 0 0 0 1px var(--panel), inset 0 0 0 1px var(--panel) }

.caption { display: flex; align-items: center; height: 1.5rem; margin-inline: 1px; border-top: 3px solid var(--part); color: var(--part); font-size: 0.8125rem; font-weight: 700 }
.caption span { position: sticky; left: 1.25rem; display: flex }

/* A finger needs more room. */
@media (pointer: coarse) {
  .strip { --row: 1.5rem }
}
