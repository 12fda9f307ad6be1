.help { width: 38rem }
strong { color: var(--gold) }
