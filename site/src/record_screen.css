.open { display: grid; gap: .25rem }

/* As a flex item, a long request can run on over a printed page, which an inline block can't. */
.open p { display: flex; flex-wrap: wrap; column-gap: .3em; margin: 0 }
.open strong { color: var(--party-text) }
