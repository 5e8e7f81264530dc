.promised { overflow-wrap: anywhere }
.promised strong { color: var(--party-text) }
small { display: block; color: var(--muted-foreground) }
