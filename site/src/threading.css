.basket { display: grid; grid-template-columns: repeat(21, 1fr); gap: 0.5rem 3px; padding-top: 0.375rem }

/* Each button is a spool, wound with its yarn. */
.basket button {
  display: block;
  min-width: 0;
  height: 3rem;
  padding: 0;
  border-block: 4px solid #a67c4e;
  border-radius: 4px;
  background-image:
    linear-gradient(to right, rgb(0 0 0 / 0.25), transparent 30% 70%, rgb(0 0 0 / 0.25)),
    repeating-linear-gradient(172deg, transparent 0 3px, rgb(0 0 0 / 0.1) 3px 4px);
  font-size: 0.6875rem;
  font-weight: 700;
  text-align: center;
  transition: translate 120ms;
}

.basket button[aria-pressed="true"] { translate: 0 -0.375rem; box-shadow: 0 0 0 2px white }

.yarn { color: #17110e }
.yarn.low { color: white }
.slant { background: var(--well); color: var(--linen) }
.group { border: 1px solid; color: var(--group) }

.chord { display: inline-block; min-width: 2.75rem; color: var(--linen) }
.clashing { color: var(--clash) }

@media (width < 40rem) {
  .basket { grid-template-columns: repeat(7, 1fr) }
  .basket button { height: 2.5rem }
}
