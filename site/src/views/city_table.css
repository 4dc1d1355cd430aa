.bars { display: grid; gap: 2px; width: 16rem; max-width: 22vw }
.bars div { height: 6px; border-radius: 0 3px 3px 0; background: var(--primary) }
.bars div + div { background: var(--input) }
