header { display: flex; flex-wrap: wrap; align-items: baseline; justify-content: space-between; gap: 0 0.75rem; margin: 0.6rem 0 0.25rem }
h3 { margin: 0; font-size: 0.92rem }
p { margin: 0 }

.hour-names { display: flex; margin: 0.2rem 0 0; padding: 0; list-style: none; font-size: 0.72rem; color: var(--muted-foreground) }
.hour-names li { flex: 1; min-width: 0; margin: 0; padding-left: 2px; border-left: 1px solid var(--input) }

.by-hour { display: flex; height: 4.25rem; margin: 0; padding: 0; list-style: none; border-bottom: 1px solid var(--input) }
.by-hour li { position: relative; flex: 1; display: grid; grid-template-columns: minmax(0, 1fr); align-content: end; min-width: 0; margin: 0; font-size: 0.76rem; line-height: 1.1rem }
.by-hour li > span { justify-self: center }
.by-hour div { height: calc(3rem * var(--share)); margin-inline: 1px; border-radius: 3px 3px 0 0; background: var(--destructive) }
.no-results { align-items: center; justify-content: center; font-size: 0.85rem; color: var(--muted-foreground) }

.cover { font-size: 0.8rem }
.cover:not(.danger) { color: var(--muted-foreground) }

.lanes { position: relative; display: grid; gap: 2px; padding-block: 2px; border-radius: 4px; background: var(--asleep) }
.stretch, .shift p { position: absolute; inset-block: 0; left: calc(100% * var(--from) / 24); width: calc(100% * var(--length) / 24) }
.open { background: var(--muted) }
.gap { background: repeating-linear-gradient(135deg, var(--destructive) 0 2px, var(--card) 2px 7px) }

/* A line comes down from each hour that's named. */
.lanes, .city-hours { --rules: linear-gradient(90deg, #8884 1px, transparent 1px) 0 0 / 12.5% 100% }
.shift::before, .city-hours::after { content: ""; position: absolute; inset: -1px 0; background: var(--rules); pointer-events: none }

.shift { position: relative; height: 1.75rem; cursor: ew-resize }
.shift p { display: flex; align-items: center; justify-content: center; gap: 0 0.5rem; border-radius: 6px; background: var(--primary); color: var(--primary-foreground); font-size: 0.82rem; line-height: 1.15; white-space: nowrap }
.shift small { color: inherit }
.shift :global(input) { position: absolute; inset: 0; min-height: 0; opacity: 0 }
.shift :global(input:focus-visible) + p { z-index: 1; outline: 2px solid var(--foreground); outline-offset: 1px }

.city-hours { position: relative; margin-top: 2px }
.city-hours svg { display: block; width: 100%; height: 1.2rem; border-radius: 4px; background: var(--asleep) }
.city-hours p { position: absolute; inset: 0 auto 0 0.4rem; font-size: 0.76rem; line-height: 1.2rem; text-shadow: 0 0 3px var(--card), 0 0 2px var(--card) }
.city-hours small { font-size: inherit; color: inherit }

@media (max-width: 40rem) {
  /* The words about a gap need a line of their own, and mustn't move a shift that's being dragged. */
  .crew header { display: grid }
  .shift { height: 2.25rem }
  .shift p { flex-direction: column; font-size: 0.76rem }
  .hour-names, .by-hour li { font-size: 0.62rem }
}
