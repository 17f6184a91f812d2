form { display: grid; gap: 1rem 3rem; align-content: start }

/* These are large enough to press with a glove on. */
.choices { display: grid; grid-template-columns: repeat(auto-fit, minmax(9.5rem, 1fr)); gap: 0.4rem; margin: 0; padding: 0; border: 0 }
.choices legend { margin-bottom: 0.35rem; padding: 0 }
.choices label { display: flex; align-items: center; gap: 0.5rem; min-height: 2.75rem; padding: 0.25rem 0.6rem; border: 1px solid var(--input); background: var(--card); cursor: pointer }
.choices label:last-of-type:nth-of-type(odd), .choices :global(.field-error) { grid-column: 1 / -1 }
.choices label:has(:checked) { border-color: var(--ink); box-shadow: inset 0 0 0 1px var(--ink) }

.preview { display: grid; gap: 0.75rem; align-self: start; padding-block: 0.6rem 0.9rem; border-top: 3px solid var(--ink); border-bottom: 1px solid var(--hairline) }
.preview > p { font: 1.1rem / 1.35 var(--font-serif) }
.this-run { overflow: hidden; background: #1f62a8; color: white; font-size: 0.8125rem; font-weight: 700; line-height: 1.5rem; text-align: center; white-space: nowrap }

@media (min-width: 56rem) {
  form { grid-template-columns: 26rem minmax(0, 1fr) }
  form > :global(*) { grid-column: 1 }
  form > .preview { grid-area: 1 / 2 / span 5 }
}
