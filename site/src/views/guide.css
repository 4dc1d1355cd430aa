.guide { width: min(42rem, 100vw - 1.5rem); max-width: none }
h2 { outline: none }
h3 { font-size: 1rem }
.rules { display: grid; grid-template-columns: auto 1fr; gap: 0.5rem 1rem }
.rules dt { font-weight: 600; color: var(--foreground) }
.rules dd { margin: 0 }
.keys { display: block; columns: 2 14rem; column-gap: 2rem }
