.candidates { display: grid; grid-template-columns: repeat(auto-fill, minmax(17rem, 1fr)); gap: .75rem; padding: 0; list-style: none }
.candidates:empty { display: none }
.candidate { display: grid; grid-template: auto 1fr auto / auto 1fr; align-items: center; gap: .6rem .8rem; margin: 0; padding: 1rem }
.candidate:hover, .is-picked { border-color: var(--primary) }
.face { width: 3.5rem; height: 3.5rem; font-size: 1.15rem }
h3 { font-size: 1.1rem }
.ages, .about { color: var(--muted-foreground); font-size: .87rem }
.about, .candidate > footer { grid-column: 1 / -1 }
.about { align-self: start }
.candidate > footer { display: flex; align-items: center; justify-content: space-between; gap: .5rem; min-height: 2rem; margin: 0; padding: 0; border: 0 }
.days { color: var(--gold-text); font-size: .87rem; font-weight: 600 }
.take-out { max-width: 100%; overflow-wrap: anywhere; white-space: normal }

/* On a phone, a long reason goes below the name, and doesn't squeeze it. */
.ruled-out li { flex-wrap: wrap; row-gap: 0; overflow-wrap: anywhere }
.ruled-out li > div { flex: 1 1 auto }
