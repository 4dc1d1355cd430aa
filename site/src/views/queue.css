.queue { padding-bottom: 0.25rem }
ol { margin: 0 -1rem; padding: 0; list-style: none; outline: none }
small { color: var(--muted-foreground) }

.headings, .ticket {
  display: grid;
  grid-template-columns: 1.4rem minmax(0, 1fr) minmax(7rem, 18%) 8.5rem 9.25rem 2rem;
  align-items: center;
  gap: 0.25rem 0.9rem;
}

.headings { padding-bottom: 0.4rem; font-size: 0.78rem; color: var(--muted-foreground); white-space: nowrap }
.headings .first { grid-column: span 2 }

.ticket { position: relative; margin: 0; padding: 0.45rem 1rem; border-top: 1px solid var(--border); font-size: 0.9rem; line-height: 1.3 }
.ticket:hover { background: var(--muted) }
.ticket[data-band="about_to_break"] { background: var(--warning-soft); box-shadow: inset 3px 0 var(--warning-mark) }
.place { text-align: right; color: var(--muted-foreground); font-variant-numeric: tabular-nums }

.title, .about small { display: flex; flex-wrap: wrap; align-items: center; gap: 0 0.5rem }
.subject { width: auto; font-weight: 600 }
.badge { box-shadow: inset 0 0 0 1px currentColor }
.translated { display: inline-flex; align-items: center; gap: 0.2rem; color: var(--primary-text) }

.outlook { display: grid; color: var(--muted-foreground) }
.outlook.likely span { color: var(--success); font-weight: 600 }

.pin { position: relative; color: var(--muted-foreground) }
.pin[aria-pressed="true"] { background: var(--primary); color: var(--primary-foreground) }

/* On a narrow screen, each ticket takes three lines. */
@media (max-width: 50rem) {
  .headings { display: none }
  .ticket { grid-template-columns: 1.4rem 1fr 1fr 2rem; gap: 0.4rem 0.6rem; padding-block: 0.7rem }
  .about { grid-column: 2 / 4 }
  .ticket > :global(.strip) { grid-area: 2 / 2 / 3 / 5 }
  .pin { grid-area: 1 / 4 }
  .outlook { grid-area: 3 / 2 }
  .outlook::before { content: "Reply today"; font-size: 0.72rem }
  .clock-cell { grid-area: 3 / 3 / 4 / 5 }
}
