.actions { display: grid; grid-template-columns: repeat(auto-fit, minmax(min(20rem, 100%), 1fr)); align-items: start; gap: 2rem 3rem }
form { padding-top: 0.5rem; border-top: 3px solid var(--ink) }
