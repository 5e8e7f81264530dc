.promised { display: flex; flex-wrap: wrap; column-gap: .3em }
.promised strong { color: var(--party-text) }
small { display: block; width: 100%; color: var(--muted-foreground) }
