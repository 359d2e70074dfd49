.age { width: 8.5rem }
.actor { display: flex; align-items: center; gap: .75rem; max-width: 30rem; padding-block: .2rem }
.actor small { display: block; color: var(--muted-foreground) }
.face { width: 2.5rem; height: 2.5rem; font-size: .85rem }
