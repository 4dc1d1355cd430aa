.desks { padding-bottom: 0.6rem }
.desks > header { margin-bottom: 0.3rem }
ul { display: grid; grid-template-columns: repeat(auto-fill, minmax(14.5rem, 1fr)); gap: 0 1rem; margin: 0; padding: 0; list-style: none }
p { margin: 0 }

.desk { position: relative; display: grid; grid-template-columns: auto minmax(0, 1fr); align-items: center; gap: 0.6rem; height: 2.7rem; margin: 0; line-height: 1.2 }
.desk.away { color: var(--muted-foreground) }
.desk.away > :global(.avatar) { filter: grayscale(1); opacity: 0.6 }

.agent { display: flex; justify-content: space-between; align-items: baseline; font-size: 0.88rem }
.agent small { font-size: 0.75rem; color: var(--muted-foreground) }
.doing { display: flex; align-items: center; gap: 0.2rem; font-size: 0.78rem; white-space: nowrap }
button.doing:hover { text-decoration: underline }
.translating { color: var(--primary-text) }

.progress { height: 2px; margin-top: 2px; background: var(--accent) }
.progress div { height: 100%; background: var(--primary) }
