.sections { display: flex; flex-wrap: wrap; align-items: center; justify-content: space-between; gap: 0.5rem 1rem }

/* The tabs have room for four from the start, or a new one could push its button to the next line. */
.sections :global([role="tablist"]) { min-width: 14rem }
.sections :global([role="tab"]) { min-width: 2.5rem; justify-content: center; font-weight: 700 }

.legend { --group: var(--linen); display: flex; align-items: center; gap: 1.25rem; margin: 0; padding: 0; color: var(--muted-foreground) }
.legend li { display: flex; align-items: center; gap: 0.5rem; margin: 0 }
.legend .turn { display: grid; place-items: center; width: 1.75rem; height: 1.875rem; border-radius: 6px }

.turn-forward { background: var(--group); color: #17110e }
.turn-back { background: color-mix(in srgb, var(--group) 22%, var(--panel)); color: var(--group) }
.turn-rest { border: 1px solid var(--seam); color: var(--group) }
.unused { opacity: 0.3 }
.sounding { box-shadow: 0 0 0 1px var(--panel), 0 0 0 3px var(--gold) }

.numeral { min-width: 1rem; color: var(--group); font-weight: 700 }
.gain { display: inline-block; min-width: 1.75rem; color: var(--gold); font-weight: 700; text-align: right }
.hint { margin: 0; color: var(--muted-foreground); font-size: 0.8125rem }
select { width: 4.5rem }
