.chart {
  display: grid;
  grid-template-columns: max-content repeat(var(--columns), minmax(1.5rem, 2.25rem)) max-content;
  align-items: center;
  gap: 3px;
  padding: 0 0 4px;
  color: var(--muted-foreground);
  font-size: 0.8125rem;
}

small { font-size: 0.6875rem; text-align: center }
.before { padding-right: 0.375rem }
.after { padding-left: 0.375rem }

button { display: grid; width: 100%; min-width: 0; height: 1.875rem; min-height: 0; padding: 0; border-radius: 6px; place-content: stretch; place-items: stretch }
button:hover { filter: brightness(1.25) }
button > :global(span) { display: grid; place-items: center; border-radius: 6px; font-size: 0.75rem; font-weight: 600 }
