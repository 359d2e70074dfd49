.card { max-width: 52rem }
.other-days small { overflow-wrap: anywhere; white-space: normal }
.other-days .free { color: var(--gold-text); font-weight: 600 }
