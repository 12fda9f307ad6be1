/* style.css moves these above the drawings when those are stacked. */
.controls { display: flex; flex-wrap: wrap; align-items: center; gap: 0.5rem; padding: 0.75rem 1rem; border-top: 1px solid var(--seam) }
.primary { min-width: 7rem }
.doing { flex: 1 1 16rem; margin: 0 0.5rem; color: var(--muted-foreground) }
.doing strong { color: var(--linen) }
.doing.unwinding { color: var(--gold) }

.tempo { display: grid; width: 8rem; margin-left: 0.5rem; color: var(--muted-foreground); font-size: 0.75rem; text-align: center }
.tempo input { width: 100%; height: 1.25rem; min-height: 0 }
