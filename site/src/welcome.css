.welcome { display: grid; grid-template-columns: 1.15fr 1fr; align-items: center; min-height: 100dvh }
.night { display: grid; align-content: center; align-self: stretch; gap: 1.25rem; padding: clamp(1.5rem, 6vw, 6rem) }
.wordmark { display: flex; align-items: center; gap: .6rem; color: var(--gold); font: 600 1.6rem var(--font-heading) }
h1 { font-size: clamp(1.8rem, 4vw, 3.1rem); line-height: 1.12 }
h1 + p { font-size: 1.2rem }
ul { display: grid; gap: .75rem; max-width: 30rem; padding: 0; list-style: none; color: var(--night-muted) }
strong { color: var(--gold) }

@media (max-width: 50rem) {
  .welcome { grid-template-columns: 1fr; align-content: start; gap: 1.5rem; padding-bottom: 1.5rem }
  ul { display: none }
}
