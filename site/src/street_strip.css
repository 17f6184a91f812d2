.strip { padding-bottom: 1.9rem; print-color-adjust: exact; --bar-height: 1.25rem }
.houses { height: 4rem; border-bottom: 2px solid var(--ink); background: url(./terrace.svg) left bottom / auto 100% repeat-x }
.underground { isolation: isolate; padding-inline: 0.3rem; clip-path: inset(0 -1rem -2rem) }
.ground { display: flex }
.section { position: relative; flex: none; color: inherit; text-decoration: none }
.section::before { content: ""; position: absolute; inset: -2.25rem 0 0 }

/* Where edges are smoothed, as on a zoomed screen, a seam would show between two pipes. So ink runs
   on under the next pipe, which paints only its own ink and its gap. */
.section :global(.bar) { background: none }
.section :global(.ink) { padding-right: 1px }

/* A shaft drops from the street to the end of each pipe. It goes behind all the pipes, since it may
   be wider than its own, and would hide their ink or a gap. */
.shaft { position: absolute; z-index: -1; inset: -20rem -0.25rem -0.25rem auto; box-sizing: border-box; width: 0.5rem; border: 1.5px solid var(--ink); border-top: 0; background: var(--background) }
.shaft.first { inset-inline: -0.25rem auto }

.names { --clear: 0.45rem; position: relative; z-index: 1; display: flex; flex-wrap: wrap; align-items: start; box-sizing: border-box; min-height: 2.25rem; padding-block: 0.45rem 0.25rem; font-size: 0.75rem; font-weight: 700; line-height: 1.25; pointer-events: none }
.names b, .place::before, .place::after, .needed::before { box-sizing: border-box; padding-inline: 0.1rem; font-weight: inherit }
.names b { margin-inline: var(--clear); background: var(--background); overflow-wrap: anywhere }
.names .last { margin-inline-start: auto; text-align: end }

/* A place is as wide as the street. Unseen copies of the first name, the last and its own take up
   the room that they need, and the name shows only if there's some to spare. That needs no script,
   so it holds on paper too. */
.place { position: absolute; inset-inline: 0; display: flex; overflow: hidden; white-space: nowrap }
.place::before, .place::after, .needed { flex: none; visibility: hidden }
.place::before { content: attr(data-first); min-width: var(--above); padding-inline-start: calc(var(--clear) + 0.1rem) }
.place::after { content: attr(data-last); min-width: var(--below); padding-inline-end: calc(var(--clear) + 0.1rem) }
.needed { padding-inline: var(--clear) }
.needed::before { content: attr(data-name) }
.spare { position: relative; flex: 1 1 0; container-type: inline-size }
.spare b { position: absolute; right: 0 }

@container (max-width: 0.5px) {
  .spare b { display: none }
}

.bracket { position: absolute; top: calc(100% + 0.3rem); box-sizing: border-box; min-width: 3px; height: 0.4rem; border: 1.5px solid var(--spot); border-top: 0 }

/* The further along the street the gap is, the further left its label hangs, so it stays on the page. */
.bracket span { position: absolute; top: 0.45rem; left: var(--along); translate: calc(-1 * var(--along)); color: var(--spot); font-size: 0.8125rem; font-weight: 700; white-space: nowrap }

@media (max-width: 40rem) {
  .houses { height: 2.75rem }
  .names { --clear: 0.25rem; font-size: 0.625rem }
}
