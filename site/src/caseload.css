.row-link { font-weight: 600 }
small { display: block; color: var(--muted-foreground); font-weight: 400 }
.overdue { margin-top: .3rem }
