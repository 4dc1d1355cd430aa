.trade-off { display: grid; grid-template-columns: repeat(auto-fit, minmax(min(24rem, 100%), 1fr)); align-items: center; gap: 1rem 2rem }

figure { display: grid; margin: 0; font-size: 0.75rem; color: var(--muted-foreground) }
.axis-name.across { text-align: right }
.plot { position: relative; height: 12.5rem; margin: 1.1rem 1rem 1.5rem 1.75rem }

.rule-y { position: absolute; inset-inline: 0; border-top: 1px solid var(--border) }
.rule-y span { position: absolute; right: calc(100% + 0.4rem); translate: 0 -50% }
.rule-x { position: absolute; inset-block: 0; border-left: 1px solid var(--border) }
.rule-x span { position: absolute; top: calc(100% + 0.2rem); translate: -50% 0 }
.better { position: absolute; left: 0.3rem; bottom: 0.1rem; color: var(--success) }

.point { position: absolute; display: grid; place-items: center; width: 1.4rem; height: 1.4rem; border-radius: 50%; translate: -50% 50%; background: var(--primary); color: var(--primary-foreground); font-weight: 700; transition: left 0.25s, bottom 0.25s }

/* The lead's point is a ring, so that it still shows when it lands on a preset's. */
.point.yours { width: 2.1rem; height: 2.1rem; background: none; border: 3px solid var(--warning-mark); color: var(--warning) }
.point.yours span { position: absolute; bottom: calc(100% + 3px) }

@media (max-width: 40rem) {
  .runs :global(th), .runs :global(td) { padding-inline: 0.15rem; font-size: 0.82rem }
}

.run-name.yours { font-weight: 700; color: var(--warning) }
