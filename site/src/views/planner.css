p { margin: 0; font-size: 0.85rem }

.outcomes { display: grid; grid-template-columns: minmax(0, 2fr) minmax(0, 1fr); align-items: center; gap: 0.4rem 2rem }
.rotas :global(th), .rotas :global(td) { height: auto; padding-block: 0.25rem }
.rotas :global(tbody tr:first-child) { font-weight: 700; color: var(--primary-text) }

footer { display: flex; flex-wrap: wrap; align-items: center; justify-content: end; gap: 0.5rem; margin-top: 0.7rem; padding-top: 0.7rem; border-top: 1px solid var(--border) }
footer p { flex: 1 1 18rem }

@media (max-width: 50rem) {
  .outcomes { grid-template-columns: minmax(0, 1fr) }
}

@media (max-width: 40rem) {
  .rotas :global(th), .rotas :global(td) { padding-inline: 0.15rem; font-size: 0.82rem; white-space: normal }
  footer button { flex: 1 }
}
