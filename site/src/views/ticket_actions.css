section { display: grid; gap: 0.4rem; margin-top: 1.25rem; outline: none }
header { display: flex; align-items: center; justify-content: space-between }
h3 { margin: 0; font-size: 1rem }
p { margin: 0; font-size: 0.88rem; color: var(--muted-foreground) }

.put-off { display: flex; flex-wrap: wrap; align-items: center; gap: 0.3rem 0.75rem }
.put-off p { color: var(--foreground) }

dl { display: grid; grid-template-columns: auto 1fr auto; align-items: center; gap: 0.2rem 0.75rem; margin: 0; font-size: 0.88rem }
dt, dd { margin: 0; grid-column: auto }
.bar { height: 6px; border-radius: 3px; background: var(--accent); overflow: hidden }
.bar div { height: 100%; background: var(--factor) }
.points { text-align: right; font-variant-numeric: tabular-nums }
.points small { color: var(--muted-foreground) }
.total { font-weight: 700; color: var(--foreground) }
dt.total { grid-column: span 2 }

.agents { display: grid; grid-template-columns: 1fr 1fr; gap: 0.4rem }
.agents button { display: grid; justify-content: start; gap: 0; height: auto; padding-block: 0.35rem; text-align: left; white-space: normal }
.agents small { font-weight: 400 }
.agents button:disabled { opacity: 1; background: none; box-shadow: inset 0 0 0 1px var(--border); color: var(--muted-foreground) }
