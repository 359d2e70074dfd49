.shooting-days { --gap: .7rem }
h3 { font: 600 .85rem var(--font-sans) }
.day { height: 2.2rem; transition: opacity .15s }
.is-possible:not(.is-on) { color: var(--gold-text); background: var(--gold-wash); font-weight: 600; box-shadow: inset 0 0 0 1px var(--gold) }
.is-possible.is-lost { opacity: .3; text-decoration: line-through }
