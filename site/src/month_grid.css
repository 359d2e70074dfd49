.month-grid { display: grid; grid-template-columns: repeat(7, minmax(0, 1fr)); gap: 4px }
.weekday { padding-bottom: 2px; color: var(--muted-foreground); font-size: .72rem; text-align: center }
.cell { position: relative }
.crescent { width: 9px; height: 9px; color: #d99a1f; fill: currentColor }
.cell .crescent { position: absolute; top: 4px; right: 4px; pointer-events: none }
