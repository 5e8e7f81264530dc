.standing { display: grid; gap: 1rem }

.ahead { display: grid; gap: .25rem }
.ahead p { max-width: none; margin: 0 }

.figures { display: grid; grid-template-columns: repeat(2, auto); gap: .75rem 3.5rem; justify-content: start; margin: 0 }
.figures > div:first-child { grid-column: 1 / -1 }
.figures dt, .figures dd { margin: 0; color: var(--muted-foreground); font-size: .85rem; font-weight: 400 }
.figures .figure { color: var(--party-text, var(--foreground)); font: 600 1.75rem / 1.25 var(--font-heading) }
.figures .figure.danger { color: var(--destructive) }
.ran-out { max-width: none; margin: 0 }

.below { display: flex; flex-wrap: wrap; gap: .75rem 2rem; align-items: baseline; padding-top: 1rem; border-top: 1px solid var(--border) }
.day-detail { display: flex; flex: 1 1 24rem; gap: .75rem; align-items: start; min-width: 0 }
.steps { display: flex; gap: .25rem }
.told { display: grid; gap: .15rem; min-width: 0; padding-top: .2rem }
.story { margin: 0 }
.reason { overflow: hidden; color: inherit; font-size: .85rem; text-decoration: none; text-overflow: ellipsis; white-space: nowrap }
.reason:hover { text-decoration: underline }
.reason strong { color: var(--party-text) }

@media (min-width: 40rem) {
  .figures { grid-template-columns: repeat(3, auto) }
  .figures > div:first-child { grid-column: auto }
}

@media (max-width: 40rem) {
  .figures { grid-template-columns: 1fr 1fr; column-gap: 1rem }
  .figures > div:not(:first-child) .figure { font-size: 1.35rem }
}
