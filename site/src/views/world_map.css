.map { position: relative; display: grid; align-items: center; border-radius: 12px; background: #2f69b3; color: white; overflow: hidden }
.map > p { position: absolute; left: 35%; bottom: 0.4rem; margin: 0; font-size: 0.72rem; color: #e6eeff }
.frame { position: relative; width: 100% }
svg { position: absolute; inset: 0; width: 100%; height: 100%; overflow: visible }

.land { fill: none; stroke: #cfe2ff; stroke-opacity: 0.4; stroke-width: 1.15; stroke-linecap: round; stroke-dasharray: 0 2 }
.night { fill: #080e2b; fill-opacity: 0.72; filter: blur(3px) }
.route { fill: none; stroke: #ffd35e; stroke-width: 0.7; stroke-linecap: round }

.place { position: absolute; display: grid; justify-items: center; translate: -50% -0.7rem; font-size: 0.74rem; line-height: 1.15; white-space: nowrap }
.place b, .place small { padding-inline: 0.2rem; font-size: inherit; text-shadow: 0 0 3px #0c1a45, 0 0 6px #0c1a45, 0 1px 2px #0c1a45 }
.place small { color: #e6eeff; font-variant-numeric: tabular-nums }

.dot { display: grid; place-items: center; width: 1.4rem; height: 1.4rem; border-radius: 50%; background: white; color: #14204a; font-weight: 700; scale: 0.35; transition: scale 0.2s }
.dot.has-waiting { scale: 1; box-shadow: 0 1px 4px #0c1a4599 }
.hub .dot { scale: 0.65; background: #ffd35e; box-shadow: 0 0 0 7px #ffd35e55 }
.hub.closed .dot { background: #8f9bc4; box-shadow: none }

/* Berlin's name goes beside its dot, to keep clear of Cairo and the routes. */
.place[data-city="berlin"] b { position: absolute; left: 100%; bottom: 50% }
.place[data-city="berlin"] small { position: absolute; left: 100%; top: 50% }

/* San Francisco's goes above, to keep clear of Mexico City. */
.place[data-city="san_francisco"] b { position: absolute; left: -1.2rem; bottom: 100% }

@media (max-width: 36rem) {
  .place { font-size: 0.6rem; translate: -50% -0.5rem }
  .dot { width: 1rem; height: 1rem }
  .place small, .map > p { display: none }
}
