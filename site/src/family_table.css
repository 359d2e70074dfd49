.family { margin-bottom: 1.5rem; overflow: hidden; border-radius: 1.1rem }

.seats { display: flex; justify-content: safe center; align-items: stretch; gap: .5rem; margin: 0; padding: 1.25rem 1rem 0; overflow-x: auto; border: 0; box-shadow: none }
.seats :global([role=tab]) { flex: 0 1 12rem; align-items: start; min-width: 7.5rem; height: auto; margin: 0; padding: 1rem .25rem .9rem; border: 0; border-radius: 5rem 5rem 0 0; color: inherit; box-shadow: none; white-space: normal }
.seats :global([role=tab]:hover) { background: #ffffff0d }
.seats :global([role=tab][aria-selected=true]) { background: #ffffff1c; box-shadow: inset 0 2px 0 var(--gold) }

.seat { display: grid; justify-items: center; gap: .2rem; width: 100% }
.face { width: 4.5rem; height: 4.5rem; margin-bottom: .35rem; border-radius: 50%; font-size: 1.5rem; box-shadow: 0 0 0 2px var(--gold), 0 0 1.6rem #f2bd5566 }
.vacant { display: grid; place-items: center; border: 2px dashed #ffffff55; color: var(--night-muted); box-shadow: none }
.vacant :global(svg) { width: 1.7rem; height: 1.7rem }
strong { font: 600 1.15rem var(--font-heading) }
.who { color: var(--night-muted); font-weight: 400 }
.seat > :global(.badge) { height: auto; margin-top: .2rem; padding-block: .15rem; line-height: 1.25; white-space: normal }

/* The edge of the cloth is a row of triangles, as on a tentmaker's khayamiya. */
.trim {
  height: 16px;
  border-block: 2px solid var(--gold);
  background:
    conic-gradient(from 135deg at 50% 0, #fff4dc 90deg, transparent 0) 0 0 / 24px 12px,
    repeating-linear-gradient(90deg, #1f8a84 0 24px, #c8402f 0 48px) 12px 0;
}
.cloth { display: flex; flex-wrap: wrap; align-items: center; justify-content: space-between; gap: .75rem 1.5rem; min-height: 4rem; padding: .8rem 1.5rem; background: #6e1c27 }
.cloth > :global(p) { margin: 0; font-size: 1rem }
.cloth > :global(.row :is(button, .button)) { color: #2b1b00; background: var(--gold); font-weight: 600 }
.cloth > :global(.row :is(button, .button).ghost) { color: inherit; background: #ffffff1f }

@media (max-width: 44rem) {
  .seats { flex-wrap: wrap; gap: 0; padding-inline: .5rem }
  .seats :global([role=tab]) { flex: 0 0 33.3%; min-width: 0; padding: .6rem .1rem; border-radius: 1rem }
  .face { width: 3.25rem; height: 3.25rem; font-size: 1.1rem }
  strong { font-size: min(1rem, 4.3vw) }
}
