.conversation { display: grid; gap: 0.55rem; margin: 0; padding: 0; list-style: none }
li { display: grid; gap: 0.1rem; max-width: 85%; margin: 0 }
p { margin: 0; padding: 0.45rem 0.75rem; border-radius: 14px; font-size: 0.92rem }
small, .handover { padding-inline: 0.4rem; font-size: 0.75rem; color: var(--muted-foreground) }

.theirs { justify-items: start }
.theirs p { border-bottom-left-radius: 4px; background: var(--secondary) }
.ours { justify-self: end; justify-items: end }
.ours p { border-bottom-right-radius: 4px; background: var(--primary); color: var(--primary-foreground) }
.handover { justify-self: center; font-style: italic }
