.strip { padding-bottom: 1.9rem; print-color-adjust: exact; --bar-height: 1.25rem }
.houses { height: 4rem; border-bottom: 2px solid var(--ink); background: url(./terrace.svg) left bottom / auto 100% repeat-x }
.ground { display: flex; padding-inline: 0.3rem }
.section { position: relative; flex: none; padding-top: 2.25rem }

/* A shaft drops from the street to the end of each pipe. */
.shaft { position: absolute; z-index: 1; inset: 0 -0.25rem -0.25rem auto; box-sizing: border-box; width: 0.5rem; border: 1.5px solid var(--ink); border-top: 0; background: var(--background) }
.shaft.first { inset-inline: -0.25rem auto }
.shaft span { position: absolute; top: 0.45rem; right: 0.65rem; max-width: 5rem; overflow: hidden; font-size: 0.75rem; text-overflow: ellipsis; white-space: nowrap }
.shaft.first span { inset-inline: 0.65rem auto }
.is-tight .shaft span { display: none }

.bracket { position: absolute; top: calc(100% + 0.3rem); display: flex; justify-content: center; box-sizing: border-box; min-width: 3px; height: 0.4rem; border: 1.5px solid var(--spot); border-top: 0 }
.bracket span { margin-top: 0.45rem; color: var(--spot); font-size: 0.8125rem; font-weight: 700; white-space: nowrap }
.section:first-child .bracket { justify-content: safe center }
.section:last-child:not(:first-child) .bracket { flex-direction: row-reverse; justify-content: safe center }

@media (max-width: 40rem) {
  .houses { height: 2.75rem }
  .shaft span { font-size: 0.625rem }
  .section:not(:last-child) .shaft:not(.first) span { display: none }
}
