.day-heading {
  display: flex;
  gap: .75rem;
  align-items: center;
  margin: .5rem 0 0;
  color: var(--muted-foreground);
  font: 600 .8rem var(--font-sans);
}
.day-heading::after { content: ""; flex: 1; border-top: 1px solid var(--border) }

.message { display: flex; gap: .75rem; scroll-margin-top: 6rem; break-inside: avoid }
.body { display: grid; flex: 1; gap: .3rem; min-width: 0 }
.byline { display: flex; flex-wrap: wrap; gap: 0 .5rem; align-items: baseline }
.side { color: var(--party-text); font-size: .8rem; font-weight: 600 }
time { color: var(--muted-foreground); font-size: .8rem }
.text { margin: 0; white-space: pre-wrap; overflow-wrap: anywhere }
