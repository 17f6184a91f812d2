.street-bar { display: flex; flex-wrap: wrap; align-items: center; gap: 0.25rem 1.1rem; min-height: 2.5rem; font-size: 0.875rem }
strong { color: var(--spot); font-size: 0.8125rem; letter-spacing: 0.09em; text-transform: uppercase; overflow-wrap: anywhere }
a:not(.button) { padding-block: 0.4rem; border-bottom: 2px solid transparent; color: var(--ink); text-decoration: none }
a:not(.button):is(:hover, [aria-current]) { border-color: var(--ink) }
.button { margin-inline-start: auto }

@media (max-width: 40rem) {
  strong { flex-basis: 100% }
}

@media print {
  a { display: none }
}
