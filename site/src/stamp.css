small { display: block; width: 100%; color: var(--muted-foreground) }
