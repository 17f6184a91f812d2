.strip { padding-bottom: 1.9rem; print-color-adjust: exact; --bar-height: 1.25rem }
.houses { height: 4rem; border-bottom: 2px solid var(--ink); background: url(./terrace.svg) left bottom / auto 100% repeat-x }
.ground { display: flex; padding-inline: 0.3rem }
.section { position: relative; flex: none; padding-top: 2.25rem }

/* A shaft drops from the street to the end of each pipe. It goes behind, so that it can't hide a gap. */
.shaft { position: absolute; inset: 0 -0.25rem -0.25rem auto; box-sizing: border-box; width: 0.5rem; border: 1.5px solid var(--ink); border-top: 0; background: var(--background) }
.shaft.first { inset-inline: -0.25rem auto }
.names { position: absolute; inset: 0.45rem 0.55rem auto; display: flex; justify-content: end; gap: 0.5rem; font-size: 0.75rem }
.names b { overflow: hidden; text-overflow: ellipsis; white-space: nowrap }
.names .first { margin-inline-end: auto }
.is-tight .names { display: none }

.bracket { position: absolute; top: calc(100% + 0.3rem); box-sizing: border-box; min-width: 3px; height: 0.4rem; border: 1.5px solid var(--spot); border-top: 0 }

/* The further along the street the gap is, the further left its label hangs, so it stays on the page. */
.bracket span { position: absolute; top: 0.45rem; left: var(--along); translate: calc(-1 * var(--along)); color: var(--spot); font-size: 0.8125rem; font-weight: 700; white-space: nowrap }

@media (max-width: 40rem) {
  .houses { height: 2.75rem }
  .names { inset-inline: 0.35rem; font-size: 0.625rem }
  .section:not(:last-child) .names b:not(.first) { display: none }
}
