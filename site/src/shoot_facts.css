.facts { display: flex; flex-wrap: wrap; gap: .2rem 1rem; color: var(--muted-foreground) }
.facts:empty { display: none }
span { display: inline-flex; align-items: center; gap: .35rem }
