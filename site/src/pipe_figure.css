.pipe-figure { display: grid; grid-template: ". above ." "upper pipe lower" ". below ." / auto minmax(0, 1fr) auto; align-items: start; isolation: isolate }
.pipe { position: relative; grid-area: pipe }
.ticks { position: absolute; inset: 100% 0 auto; height: 5px; background-image: linear-gradient(to right, var(--faded-ink) 1px, transparent 1px); background-size: var(--spacing-of-ticks); print-color-adjust: exact }

/* A manhole is a cover that's seen from above, with its name inside. On a phone the two share
   what the pipe can spare, which from 390 px up is enough for a reference such as SJ84974101. */
.manhole { display: grid; place-items: center; box-sizing: border-box; min-width: 2.75rem; max-width: min(7rem, 50vw - 99px); min-height: 2.75rem; margin: -0.625rem 0; padding: 0.1rem 0.35rem; border: 2px solid var(--ink); border-radius: 1.375rem; background: var(--background); font-size: 0.75rem; font-weight: 700; line-height: 1.05; text-align: center }
.upper { grid-area: upper }
.lower { grid-area: lower }

/* Where marks share a spot, a red pin and its leader go over any gray ones. */
.pin, .annotation { --mark: var(--spot); z-index: 1 }
.is-minor { --mark: var(--faded-ink); z-index: 0 }

/* A pin points at the pipe from outside it, so that it can't hide a short gap. */
.pin { position: absolute; bottom: 100%; width: 0.7rem; height: 0.55rem; background: var(--mark); clip-path: polygon(0 0, 100% 0, 50% 100%); translate: -50%; print-color-adjust: exact }
.pin.is-below { top: 100%; scale: 1 -1 }

/* A leader runs from each annotation toward the pipe, and is cut off where it gets there. */
.above, .below { display: grid; gap: 0.2rem; min-height: 0.625rem; margin-inline: -1px; padding-inline: 1px; overflow: hidden }
.above { grid-area: above }
.below { grid-area: below }
.above:has(p) { padding-bottom: 0.8rem }
.below:has(p) { padding-top: 0.9rem }
.annotation { position: relative; font-size: 0.8125rem; line-height: 1.25 }
.annotation::before { content: ""; position: absolute; height: 500rem; border-left: 1px solid var(--mark) }
.annotation b { color: var(--mark) }
.annotation q { display: block; color: var(--faded-ink); font: italic 0.875rem / 1.2 var(--font-serif) }
.above .annotation { margin-left: var(--at); padding-left: 0.45rem }
.above .annotation::before { top: 0.15rem; left: -0.5px }
.below .annotation { width: var(--at); padding-right: 0.45rem; text-align: right }
.below .annotation::before { right: -0.5px; bottom: 0.15rem }
