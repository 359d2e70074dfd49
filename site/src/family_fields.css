.part { display: grid; grid-template-columns: 2.2fr 1.5fr 1fr 1fr 1.3fr auto; align-items: start; gap: .6rem }
.part > button { margin-top: 1.65rem }
.gap { display: flex; flex-wrap: wrap; align-items: center; gap: .5rem }
.gap input { width: 4.2rem }
.gap select { flex: 1; width: auto; min-width: 8rem }
.gap :global(.field-error) { order: 1; width: 100% }

@media (max-width: 44rem) {
  .part { grid-template-columns: repeat(3, 1fr) auto }
  .part > :global(:first-child) { grid-column: span 2 }
  .part > label { grid-column: span 2 }
  .part, .gap { padding-bottom: 1rem; border-bottom: 1px solid var(--border) }
}
