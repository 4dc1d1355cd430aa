.presets { display: grid; grid-template-columns: 1fr 1fr; gap: 0.4rem }
.presets [aria-pressed="true"] { background: var(--primary); color: var(--primary-foreground) }

h3 { display: flex; align-items: center; gap: 0.3rem; margin: 0.9rem 0 0; font: 600 0.72rem var(--font-sans); letter-spacing: 0.06em; text-transform: uppercase; color: var(--muted-foreground) }

.setting { display: grid; grid-template-columns: 1fr auto; gap: 0; margin-top: 0.45rem }
.setting span { grid-area: 1 / 1 }
.setting b { grid-area: 1 / 2 }
.track, .setting small { grid-column: 1 / 3 }
.track { height: 1.25rem; cursor: pointer }
.track :global(input) { min-height: 0; --ring: var(--factor); accent-color: var(--factor) }
.setting small { margin-top: -0.15rem; font-size: 0.76rem }
.warning-setting { --factor: var(--warning-mark) }

footer { display: grid; gap: 0.4rem; margin-top: 0.8rem; padding-top: 0.7rem; border-top: 1px solid var(--border); color: var(--muted-foreground) }
.alert { margin: 0.7rem 0 0; font-size: 0.85rem }

/* On a narrow screen the panel can sit above the queue, so its sliders are folded away. */
.fine-tune { display: none; width: 100%; margin-top: 0.4rem }

@media (max-width: 72rem) {
  .fine-tune { display: flex }
  .folded { display: none }
}

/* On a phone it's packed tight, to leave room for the queue. */
@media (max-width: 40rem) {
  .priorities { display: grid; grid-template-columns: minmax(0, 1fr) auto; column-gap: 0.2rem }
  .priorities > header { display: none }
  .sliders, footer, .alert { grid-column: 1 / 3 }
  .presets { grid-template-columns: repeat(auto-fit, minmax(3.6rem, 1fr)); gap: 0.2rem }
  .presets button, .fine-tune { height: auto; padding: 0.25rem; font-size: 0.78rem; line-height: 1.15; white-space: normal }
  .fine-tune { flex-direction: column; gap: 0; width: auto; margin: 0; padding-inline: 0 }
  footer { grid-template-columns: 1fr auto; align-items: center; margin-top: 0.4rem; padding-top: 0; border: 0; line-height: 1.2 }
  footer button { padding-inline: 0.5rem; font-size: 0.82rem }
  .alert { margin-top: 0.4rem; padding: 0.3rem 0.5rem; font-size: 0.74rem; line-height: 1.25 }
}
