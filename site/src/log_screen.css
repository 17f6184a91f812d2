q { display: block; color: var(--faded-ink); font: italic 0.9rem / 1.2 var(--font-serif); overflow-wrap: anywhere }
.counts { display: inline-flex; align-items: center; gap: 0.75rem }
.was-withdrawn { color: var(--spot) }
.withdrawn { color: var(--faded-ink); text-decoration: line-through }

.thumbnail { position: relative; width: 8rem; height: 0.4rem; margin-block: 0.15rem; background: var(--pale); outline: 1px solid var(--hairline); print-color-adjust: exact }
.stretch { position: absolute; inset-block: 0; background: currentColor }
