.ordering { display: flex; flex-wrap: wrap; align-items: center; gap: 0.75rem 1.25rem; padding: 0.75rem 1rem }
h2 { margin: 0 }
ol { display: flex; flex: 1 1 16rem; flex-wrap: wrap; gap: 0.5rem; margin: 0; padding: 0; list-style: none; outline: none }

li { display: flex; align-items: center; margin: 0; border-radius: 8px; background: var(--well) }
li[aria-current="true"] { box-shadow: 0 0 0 2px var(--gold) }
select { width: 3.5rem; border-color: transparent; background-color: transparent; font-weight: 700 }
