.ticket-sheet { width: min(34rem, 100vw); max-width: none }

header { display: flex; flex-wrap: nowrap; align-items: start; justify-content: space-between; gap: 1rem }
h2 { margin: 0 }
.customer { margin: 0.2rem 0 0; color: var(--muted-foreground) }

section { display: grid; gap: 0.4rem; margin-top: 1.25rem }
h3 { margin: 0; font-size: 1rem }

.facts { display: grid; grid-template-columns: 1fr 1fr; gap: 0.7rem 1.25rem; margin: 1rem 0 0; padding: 0.8rem; border-radius: 10px; background: var(--muted); font-size: 0.9rem }
.facts > div { display: block }
dt { font-size: 0.75rem; color: var(--muted-foreground) }
dd { margin: 0 }
dd small { color: var(--muted-foreground) }
.while-closed { margin: 0; font-size: 0.88rem }
