.rival { display: flex; flex-direction: row; align-items: center; gap: 0.5rem }
.rival select { width: auto }
.summary { margin: -0.4rem 0 0.6rem; color: var(--muted-foreground) }

.example { display: grid; grid-template-columns: 6rem minmax(0, 1fr) 7.5rem; align-items: center; gap: 3px 0.75rem; padding: 0.6rem 0 0.8rem; border-top: 1px solid var(--border); font-size: 0.85rem }
h3 { grid-column: span 2; margin: 0; font-size: 0.92rem }
h3 small { font-weight: 400; color: var(--muted-foreground) }
.difference { text-align: right; color: var(--success) }
.difference.lost { color: var(--destructive) }

.names { grid-column: 2 }
.lane-name { grid-column: 1; color: var(--muted-foreground) }
.took { text-align: right; font-variant-numeric: tabular-nums }

@media (max-width: 40rem) {
  .example { grid-template-columns: 3.4rem minmax(0, 1fr) 4rem; column-gap: 0.4rem; font-size: 0.78rem }
}
