.open { display: grid; gap: .25rem; overflow-wrap: anywhere }
.open p { margin: 0 }
.open strong { color: var(--party-text) }
.open small { display: block; color: var(--muted-foreground) }
