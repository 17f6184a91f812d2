.plan-form { max-width: 36rem }
.plan-form > p { margin: 0 }

.leg { display: grid; grid-template-columns: 1fr 1fr auto; align-items: start; gap: 0.75rem; padding-inline-start: 1rem; border-inline-start: 5px solid var(--ink) }
.leg button { margin-top: 1.6rem }

.delete { margin-inline-end: auto; color: var(--spot) }
