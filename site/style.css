@import "stet/look";

@palette { color: #2350b8; gray: warm }

:root {
  --font-heading: "Iowan Old Style", "Palatino Linotype", Georgia, "Liberation Serif", serif;
  --paper: light-dark(#f8f5ee, #100f0e);

  /* Every drawing uses the same three colors for the parts of somebody's day. */
  --asleep: light-dark(#c3cbe4, #232c50);
  --awake: light-dark(#fdeec6, #574a28);
  --working: light-dark(#f5c351, #b98c26);

  /* A wait on the hub is solid while the clock counts it. */
  --counted: light-dark(#1b2a55, #ffffff);
  --waited: light-dark(#7f8db8, #8f9bc4);
}

/* Each factor has the same color on its slider and in a ticket's score. */
.factor-today { --factor: var(--success-mark) }
.factor-promise { --factor: var(--primary-text) }
.factor-waiting { --factor: light-dark(#8a4fc4, #b38ae6) }
.factor-finish { --factor: light-dark(#0e8a9c, #4cc3d4) }

html, body { background: var(--paper) }

/* The frame of the page. */
.page { display: grid; grid-template-columns: minmax(0, 1fr); gap: 1rem; max-width: 92rem; margin: auto; padding: 1rem 1.5rem 3rem }

.masthead { display: flex; flex-wrap: wrap; align-items: center; gap: 0.5rem 0.75rem }
.masthead img { width: 2.5rem }
.masthead hgroup { flex: 1 1 17rem }
.masthead h1 { margin: 0; font-size: 1.6rem; line-height: 1.15 }
.masthead p { margin: 0; color: var(--muted-foreground) }
.masthead .tools { display: flex; margin-left: auto }

.workspace { display: grid; grid-template-columns: minmax(0, 1fr) 21rem; align-items: start; gap: 1rem }
.screen, .workspace > aside { display: grid; grid-template-columns: minmax(0, 1fr); gap: 1rem; margin: 0; padding: 0 }
.overview { display: grid; grid-template-columns: minmax(0, 1fr) 18.5rem; gap: 1rem }

/* Parts that several views share. */
.panel { padding: 0.9rem 1rem; border: 1px solid var(--border); border-radius: 12px; background: var(--card) }
.panel > header { display: flex; flex-wrap: wrap; align-items: baseline; justify-content: space-between; gap: 0.2rem 1rem; margin-bottom: 0.6rem }
.panel > header p { margin: 0; font-size: 0.85rem }
.panel h2 { margin: 0; font-size: 1.15rem }
.panel tr { --row-background: var(--card) }

.legend { display: flex; flex-wrap: wrap; gap: 0.2rem 0.9rem; margin: 0; padding: 0; list-style: none; font-size: 0.78rem; color: var(--muted-foreground) }
.legend li { display: flex; align-items: center; gap: 0.3rem; margin: 0 }
.legend li::before { content: ""; width: 0.8rem; height: 0.8rem; border-radius: 3px; background: var(--swatch) }
.legend .asleep { --swatch: var(--asleep) }
.legend .awake { --swatch: var(--awake) }
.legend .working { --swatch: var(--working) }
.legend .deadline::before { width: 3px; background: var(--destructive) }

/* A button that can be clicked anywhere in the row that it's in. */
.covers-row { position: static }
.covers-row::after { content: ""; position: absolute; inset: 0 }

@media (min-width: 72.01rem) and (min-height: 56rem) {
  .workspace > aside { position: sticky; top: 3.75rem }
}

@media (max-width: 72rem) {
  .workspace { grid-template-columns: minmax(0, 1fr) }
  .workspace > aside { grid-template-columns: repeat(auto-fit, minmax(min(19rem, 100%), 1fr)) }
  .workspace[data-screen="console"] > aside { order: -1 }
}

@media (max-width: 56rem) {
  .overview { grid-template-columns: minmax(0, 1fr) }
}

@media (max-width: 40rem) {
  .page { gap: 0.5rem; padding: 0.5rem 0.75rem 3rem }
  .masthead { gap: 0 0.25rem }
  .masthead img { display: none }
  .masthead hgroup { flex-basis: 100% }
  .masthead h1 { font-size: 1.25rem }
  .masthead p { font-size: 0.8rem; line-height: 1.3 }
  .masthead [role="tablist"] { gap: 0.75rem }
  .masthead [role="tab"] { font-size: 0.9rem }
  .masthead .tools button { padding-inline: 0.55rem }

  .workspace, .workspace > aside { gap: 0.5rem }
  .panel { padding-block: 0.6rem }
  .panel > header { margin-bottom: 0.3rem }
  .panel h2 { font-size: 1.05rem }
  .legend { column-gap: 0.5rem; font-size: 0.72rem }

  /* The queue comes straight after the results and priorities, and the map and the team after it. */
  .overview { order: 1 }
}
