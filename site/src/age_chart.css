.age-chart { display: grid; grid-template-columns: fit-content(6.5rem) 1fr auto; align-items: center; gap: .55rem .7rem; font-size: .85rem }
.age-row { display: contents }
.age-row > span { overflow: hidden; text-overflow: ellipsis; white-space: nowrap }
strong { min-width: 2.6rem; font-variant-numeric: tabular-nums; text-align: end }
.track { position: relative; height: .8rem; background: linear-gradient(var(--border), var(--border)) center / 100% 1px no-repeat }
.track > div { position: absolute; height: 100%; min-width: 5px; border-radius: 1rem; transition: left .3s, width .3s }
.wanted { background: color-mix(in srgb, var(--primary) 20%, var(--card)) }
.possible { background: var(--primary) }
.axis { display: flex; grid-column: 2; justify-content: space-between; color: var(--muted-foreground); font-size: .68rem }
.axis span { display: flex; justify-content: center; width: 0 }
