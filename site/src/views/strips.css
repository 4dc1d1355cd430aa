.strip { display: block; width: 100%; height: var(--strip-height, 1.15rem); border-radius: 4px; background: var(--asleep) }
.awake { fill: var(--awake) }
.working { fill: var(--working) }
.open, .counted { fill: var(--counted) }
.waited { fill: var(--waited) }

line { stroke-width: 3; vector-effect: non-scaling-stroke }
.resolved { stroke: var(--success) }
.deadline { stroke: var(--destructive) }

.promise { display: grid; gap: 3px; font-variant-numeric: tabular-nums }
.meter { height: 4px; border-radius: 2px; background: var(--accent); overflow: hidden }
.meter div { height: 100%; background: var(--primary) }
.broken .reading { color: var(--destructive) }
.broken .meter div { background: var(--destructive) }
