dl { display: grid; grid-template-columns: 1fr 1fr; margin: 0 }
dl > div { display: grid; align-content: start }
dl > div + div { padding-left: 1rem; border-left: 1px solid var(--border) }

dt { margin: 0 0 0.2rem; font-weight: 600; color: var(--foreground) }
dd { margin: 0; font-size: 0.8rem; color: var(--muted-foreground) }
.figure { order: -1; font: 700 2.75rem/1.05 var(--font-heading); font-variant-numeric: lining-nums; color: var(--primary-text) }

p { margin: 0.6rem 0 0; font-size: 0.8rem; color: var(--muted-foreground) }

@media (max-width: 40rem) {
  dl, p { line-height: 1.3 }
  dt { margin: 0 }
  .figure { font-size: 2rem }
  p { margin-top: 0.3rem }
}
