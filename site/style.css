@import "stet/look";

/* The colors are a Ramadan night's: a deep blue sky, and the gold of a lantern. */
@palette { color: #3b3a98; gray: warm }

:root {
  --font-heading: "Iowan Old Style", "Palatino Linotype", Georgia, "Liberation Serif", serif;
  --radius: .7rem;
  --gold: #f2bd55;
  --gold-text: light-dark(#8a5a00, #f2bd55);
  --gold-wash: light-dark(#fdf1d6, #3a2f17);
  --night: #191a45;
  --night-muted: #c3c3e6;
}

.night { color: #fffaf0; background: radial-gradient(120% 90% at 50% 110%, #4a3577 0, transparent 70%), var(--night) }

.brand { font: 600 1.35rem var(--font-heading) }
.brand svg { color: var(--gold); background: var(--night) }
.me { display: flex; align-items: center; gap: .5rem; color: inherit; text-decoration: none }
h1 { font-size: 2rem }
h2 { font: 600 1.35rem var(--font-heading) }

/* What people type may be one long word, such as a link. Questions and refusals quote it too. */
bdi, [dir=auto], .terms dd, dialog h2, .field-error, [role=alert] { overflow-wrap: anywhere }

.empty { padding: 2rem 1rem; border: 1px dashed var(--border); border-radius: 1rem }
.compact { max-width: 36rem }
.with-aside { display: grid; grid-template-columns: minmax(0, 1fr) 22rem; align-items: start; gap: 1.25rem }
@media (max-width: 62rem) { .with-aside { grid-template-columns: minmax(0, 1fr) } }
.pair { display: grid; grid-template-columns: repeat(auto-fit, minmax(9rem, 1fr)); gap: 1rem }

.terms { display: flex; flex-wrap: wrap; gap: .75rem 2.5rem; margin: 0 }
.terms dt { color: var(--muted-foreground); font-size: .8rem; font-weight: 400 }
.terms dd { margin: 0; font-size: 1.1rem; font-weight: 600 }
.review { width: 32rem }

/* A day in a calendar, and the key that explains its colors. */
.day { display: grid; place-items: center; width: 100%; height: 2.6rem; border-radius: .5rem; font-variant-numeric: tabular-nums; text-align: center }
.day, .swatch { background: var(--muted) }
.day:disabled { color: var(--muted-foreground); background: none; opacity: .55 }
:is(.day, .swatch).is-on { color: var(--primary-foreground); background: var(--primary); font-weight: 600; opacity: 1 }
.key { display: flex; flex-wrap: wrap; gap: .3rem 1rem; padding: 0; color: var(--muted-foreground); font-size: .8rem; list-style: none }
.key li { display: flex; align-items: center; gap: .4rem; margin: 0 }
.swatch { width: .8rem; height: .8rem; border-radius: 3px }

.sign-in { width: calc(100% - 2rem); max-width: 24rem; margin-inline: auto }
.signed-out { visibility: hidden }
.sign-in-again { width: 26rem; border: 0; background: none; box-shadow: none }
.sign-in-again[open] { display: grid; gap: 1rem }
.sign-in-again > .row { order: -1 }
.sign-in-again::backdrop { background: var(--background) }
fieldset[name=code] { display: contents }
