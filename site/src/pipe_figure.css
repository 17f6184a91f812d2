.pipe-figure { display: grid; grid-template: "upper pipe lower" auto / 2.75rem minmax(0, 1fr) 2.75rem; align-items: start }
.pipe { position: relative; grid-area: pipe }
.ticks { position: absolute; inset: 100% 0 auto; height: 5px; background-image: linear-gradient(to right, var(--faded-ink) 1px, transparent 1px); print-color-adjust: exact }

/* A manhole is a cover that's seen from above, with its name inside. */
.manhole { display: grid; place-items: center; box-sizing: border-box; min-height: 2.75rem; margin: -0.625rem 0; padding: 0.1rem; border: 2px solid var(--ink); border-radius: 1.375rem; background: var(--newsprint); font-size: 0.75rem; font-weight: 700; line-height: 1.05; text-align: center; overflow-wrap: anywhere }
.upper { grid-area: upper }
.lower { grid-area: lower }
