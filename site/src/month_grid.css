.month-grid { display: grid; grid-template-columns: repeat(7, minmax(0, 1fr)); gap: 4px }
.weekday { padding-bottom: 2px; color: var(--muted-foreground); font-size: .72rem; text-align: center }
.cell { position: relative }
.crescent { width: 8px; height: 8px; border-radius: 50%; box-shadow: inset 2px -1px 0 .5px #d99a1f }
.cell .crescent { position: absolute; top: 4px; right: 4px; pointer-events: none }
