.lead { display: grid; gap: 1.25rem 2.5rem; align-items: start }

.figures { margin: 0; border-top: 3px solid var(--ink) }
.figures div { display: flex; justify-content: space-between; align-items: baseline; gap: 1rem; padding-block: 0.4rem; border-bottom: 1px solid var(--hairline) }
.figures dt { color: var(--faded-ink); font-size: 0.875rem }
.figures dd { margin: 0; font: 700 1.25rem var(--font-serif); font-variant-numeric: lining-nums tabular-nums }

@media (min-width: 56rem) {
  .lead { grid-template-columns: minmax(0, 1fr) 16rem }
}
