.months { display: grid; grid-template-columns: repeat(auto-fit, minmax(18rem, 1fr)); gap: 1rem }
.card { align-content: start }
.card > header { --gap: .25rem; margin: 0 }
:is(.day, .swatch).is-held { color: #2b1b00; background: var(--gold); font-weight: 600; opacity: 1 }
