.months { display: grid; grid-template-columns: repeat(auto-fit, minmax(18rem, 1fr)); gap: 1rem }
.card { align-content: start }
.card > header { --gap: .25rem; margin: 0 }
