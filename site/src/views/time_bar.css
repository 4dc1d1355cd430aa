.time-bar { display: flex; flex-wrap: wrap; align-items: center; gap: 0.6rem 1.25rem }
.buttons { display: flex; gap: 0.4rem }
.buttons select { width: auto }
.play { min-width: 6.2rem }

.clock { display: grid; margin: 0; min-width: 7.6rem; line-height: 1.1 }
.clock strong { font-size: 1.45rem; font-variant-numeric: tabular-nums }
.clock small { color: var(--muted-foreground) }

.scrubber { position: relative; flex: 1 1 20rem; height: 2.25rem; cursor: ew-resize }

/* Each day is dark for the hours that the hub is closed. */
.days { display: flex; height: 100%; margin: 0 3px; padding: 0; list-style: none; border-radius: 6px; overflow: hidden }
.days li {
  position: relative;
  flex: 1;
  min-width: 0;
  margin: 0;
  padding-left: 3%;
  display: grid;
  place-content: center;
  font-size: 0.8rem;
  --from: calc(100% * var(--opens) / 24);
  --to: calc(100% * var(--closes) / 24);
  background: linear-gradient(90deg, var(--asleep) var(--from), var(--awake) var(--from) var(--to), var(--asleep) var(--to));
}

/* A line parts the days, even where the hub never closes. */
.midnight { position: absolute; inset: 0 auto 0 0; border-left: 1px solid var(--muted-foreground) }

.scrubber :global(input) { position: absolute; inset: 0; z-index: 1; appearance: none; background: none }
.scrubber :global(input)::-webkit-slider-runnable-track { height: 100%; background: none }
.scrubber :global(input)::-moz-range-track { background: none }
.scrubber :global(input)::-webkit-slider-thumb { appearance: none; width: 6px; height: 2.75rem; margin-top: -0.25rem; border: 0; border-radius: 3px; background: var(--primary); box-shadow: 0 0 0 2px var(--background) }
.scrubber :global(input)::-moz-range-thumb { width: 6px; height: 2.75rem; border: 0; border-radius: 3px; background: var(--primary) }

@media (min-width: 72.01rem) {
  .time-bar { position: sticky; top: 0; z-index: 5; margin-block: -0.5rem; padding-block: 0.5rem; background: var(--paper) }
}

@media (max-width: 40rem) {
  .time-bar { gap: 0.4rem }
  .clock { flex: 1 1 50% }
  .skip { order: 1 }
  .buttons { order: 2; flex: 1 1 100% }
  .buttons > * { flex: 1 }
  .scrubber { order: 3; height: 1.9rem }
  .days li { padding: 0 }
  .scrubber :global(input)::-webkit-slider-thumb { height: 2.4rem }
  .scrubber :global(input)::-moz-range-thumb { height: 2.4rem }
}
