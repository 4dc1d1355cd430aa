.timeline { --strip-height: 2rem }

.day-names { display: flex; margin: 0; padding: 0; list-style: none; font-size: 0.75rem; color: var(--muted-foreground) }
.day-names li { flex: 1; margin: 0; text-align: center }
.day-names li + li { border-left: 1px solid var(--border) }

.legend .counted { --swatch: var(--counted) }
.legend .waited { --swatch: var(--waited) }
.legend .open::before { height: 2px; background: var(--counted) }
.legend .resolved::before { width: 3px; background: var(--success) }
