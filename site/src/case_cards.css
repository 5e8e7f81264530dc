.cards {
  display: grid;
  grid-template-columns: repeat(auto-fill, minmax(min(100%, 24rem), 1fr));
  gap: 1rem;
  padding: 0;
  list-style: none;
}
.case-card { position: relative; display: grid; gap: .75rem; align-content: start; margin: 0 }
.case-card:hover { border-color: var(--primary) }
.case-card h3 { font: 600 1.25rem var(--font-heading) }
.case-card h3, .case-card p { margin: 0 }
.case-card a { color: inherit; text-decoration: none }
.case-card a::after { content: ""; position: absolute; inset: 0; z-index: 1 }
.facts { display: flex; flex-wrap: wrap; gap: 0 1rem; align-items: baseline; justify-content: space-between }
.facts span { color: var(--muted-foreground); font-size: .85rem }

.waits { display: flex; gap: .3rem; align-items: baseline; font-size: .9rem }
.waiting-on { display: inline-flex; flex-wrap: wrap; gap: .3rem }
.badge { background: color-mix(in oklab, var(--party) 16%, var(--card)); color: var(--party-text) }
.badge.mine { background: var(--party-text); color: var(--card) }
