.score { display: flex; flex-wrap: wrap; justify-content: center; gap: 0.25rem 2rem; padding: 0.5rem 1.25rem 1rem }
svg { width: 100%; max-height: 10rem }
p { margin: 0; color: var(--muted-foreground); font-size: 0.875rem }
.planned { --part: var(--linen) }
.unwinding { --part: var(--gold) }
strong { color: var(--part) }
rect { fill: var(--part) }
