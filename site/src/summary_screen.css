.lead { display: grid; gap: 1.25rem 2.5rem; align-items: start }
.corrected { color: var(--faded-ink); font-size: 0.875rem }
.corrected a { color: var(--ink) }

.figures { margin: 0; border-top: 3px solid var(--ink) }
.figures div { display: flex; justify-content: space-between; align-items: baseline; gap: 1rem; padding-block: 0.4rem; border-bottom: 1px solid var(--hairline) }
.figures dt { color: var(--faded-ink); font-size: 0.875rem }
.figures dd { margin: 0; font: 700 1.25rem var(--font-serif); font-variant-numeric: lining-nums tabular-nums }

.pipes-heading { display: flex; flex-wrap: wrap; justify-content: space-between; align-items: baseline; gap: 0.25rem 2rem; padding-top: 0.5rem; border-top: 3px solid var(--ink) }
.pipes { margin: 0; padding: 0; list-style: none }
.pipes > li { display: grid; align-items: center; gap: 0.6rem 2rem; margin: 0; padding-block: 0.9rem; border-top: 1px solid var(--hairline); break-inside: avoid }
.caption { display: grid; gap: 0.2rem }
.caption > * { margin: 0 }
.caption h3 { font-size: 1.25rem }
.caption small { margin-inline-start: 0.25rem; color: var(--faded-ink); font: 0.875rem var(--font-sans); white-space: nowrap }
.links { display: flex; flex-wrap: wrap; gap: 0 1rem; font-size: 0.8125rem }
.links a { padding-block: 0.15rem; color: var(--ink) }
.verdict { color: var(--faded-ink); font: 1rem / 1.3 var(--font-serif) }
.has-gap .verdict { color: var(--ink) }
.footnote { padding-top: 0.5rem; border-top: 1px solid var(--ink); color: var(--faded-ink); font-size: 0.8125rem }

@media (min-width: 56rem) {
  .lead { grid-template-columns: minmax(0, 1fr) 16rem }
  .pipes > li { grid-template-columns: 17rem minmax(0, 1fr) }
}

@media print {
  .links, .corrected a { display: none }
}
