.controls { display: flex; flex-wrap: wrap; align-items: center; gap: 0.5rem; padding: 0.75rem 1rem; border-top: 1px solid var(--seam) }
.primary { min-width: 7rem }
.doing { flex: 1 1 16rem; margin: 0 0.5rem; color: var(--muted-foreground) }
.doing.unwinding { color: var(--gold) }
input { width: 6.5rem }
.tempo { min-width: 4.75rem; color: var(--muted-foreground); font-size: 0.8125rem }
