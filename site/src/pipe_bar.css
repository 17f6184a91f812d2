.bar { position: relative; display: block; height: var(--bar-height, 1.5rem); background: var(--pale); print-color-adjust: exact }
.bar > * { position: absolute; inset-block: 0 }

/* A band's place and its width are each rounded down, which could leave its pipe's last pixel pale. */
.ink { box-sizing: content-box; padding-right: 0.05px; background: var(--ink) }
.twice { background: repeating-linear-gradient(-45deg, var(--ink) 0 3px, #8d867a 3px 4.5px) }

/* However short a gap is, it's drawn wide enough to notice, and inside its own pipe. If its figure
   doesn't fit, that wraps under the ::before, and out of sight. */
.gap { display: flex; flex-wrap: wrap; justify-content: center; align-items: center; min-width: 3px; margin-left: min(0px, var(--room-for-gap, 100%) - 3px); overflow: hidden; border-block: 1px dashed #9b8c6e; background: var(--pale) }
.gap::before { content: ""; width: 1px; height: 100% }
.gap span { padding-inline: 2px; font-size: 0.8125rem; font-weight: 700; line-height: 1; white-space: nowrap }

.key { display: flex; flex-wrap: wrap; gap: 0.25rem 1.25rem; margin: 0; padding: 0; list-style: none; color: var(--faded-ink); font-size: 0.8125rem; --bar-height: 0.75rem }
.key li { display: flex; align-items: center; gap: 0.4rem; margin: 0 }
.key .bar { width: 1.5rem }
.key .bar > * { inset-inline: 0 }
.pointer { flex: none; width: 0.7rem; height: 0.55rem; background: var(--spot); clip-path: polygon(0 0, 100% 0, 50% 100%); print-color-adjust: exact }
.pointer.is-gray { background: var(--faded-ink) }
