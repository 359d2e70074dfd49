.offer { display: grid; grid-template-columns: 8.5rem minmax(0, 1fr); max-width: 52rem; overflow: hidden; padding: 0 }
.offer > .stack { margin: 0; padding: 1.25rem 1.5rem }
time { display: grid; place-content: center; margin: 0; padding: 1rem; text-align: center }
time strong { color: var(--gold); font: 600 3.2rem/1.1 var(--font-heading) }
h3 { font: 600 1.45rem var(--font-heading) }
.notes { padding-inline-start: .8rem; border-inline-start: 3px solid var(--gold); white-space: pre-line }
.question { --gap: .6rem; padding: 1rem; border-radius: var(--radius); background: var(--gold-wash) }
.question [aria-pressed=true] { color: var(--primary-foreground); background: var(--primary) }

@media (max-width: 44rem) {
  .offer { grid-template-columns: minmax(0, 1fr) }
  time { display: flex; align-items: baseline; justify-content: start; gap: .5rem; padding: .6rem 1.5rem }
  time strong { font-size: 1.8rem }
}
