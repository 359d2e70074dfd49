.open-parts [aria-pressed=true] { box-shadow: inset 0 0 0 2px var(--primary) }
.open-parts .badge { height: auto; overflow-wrap: anywhere; white-space: normal }
