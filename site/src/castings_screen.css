.castings { display: grid; grid-template-columns: repeat(auto-fill, minmax(min(21rem, 100%), 1fr)); gap: 1rem; padding: 0; list-style: none }
.casting { position: relative; overflow: hidden; margin: 0; padding: 0 }
.casting:hover { border-color: var(--primary) }

.places { display: flex; justify-content: center; padding: 1.25rem .5rem .75rem; border-bottom: 3px solid var(--gold) }
.place { display: grid; flex: 0 1 auto; grid-template-columns: minmax(0, 1fr); justify-items: center; gap: .35rem; min-width: 3.6rem; padding-inline: .25rem }
.place small { overflow: hidden; max-width: 100%; color: var(--night-muted); font-size: .72rem; text-overflow: ellipsis; white-space: nowrap }
.face { width: 2.75rem; height: 2.75rem; border-radius: 50% }
.vacant { display: grid; place-items: center; border: 2px dashed #ffffff55; color: var(--night-muted) }
.waiting { box-shadow: 0 0 0 2px var(--gold) }
.accepted { box-shadow: 0 0 0 2px #5fd0a0 }

.body { display: grid; gap: .3rem; margin: 0; padding: 1rem 1.25rem }
.body p { display: flex; align-items: center; gap: .5rem; margin: 0; min-height: 1.3rem }
.body .end { margin-inline-start: auto }
h2 { margin: 0 }
h2 a { color: inherit; text-decoration: none }

/* The link covers its whole card. */
h2 a::after { content: ""; position: absolute; inset: 0 }
