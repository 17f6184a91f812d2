section { margin-top: 1.5rem; padding-top: 0.5rem; border-top: 3px solid var(--ink) }
ul { margin: 0; padding: 0; list-style: none; overflow-wrap: anywhere }
li { margin: 0 }

/* On a phone each row is a card, in which the changes need the whole width. */
section :global(td:last-child) { flex-basis: 100% }
