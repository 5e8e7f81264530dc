.day-heading {
  display: flex;
  gap: .75rem;
  align-items: center;
  margin: .5rem 0 0;
  color: var(--muted-foreground);
  font: 600 .8rem var(--font-sans);
}
.day-heading::after { content: ""; flex: 1; border-top: 1px solid var(--border) }

.message { display: flex; gap: .75rem; scroll-margin-top: 6rem; break-inside: avoid }
.body { display: grid; flex: 1; gap: .3rem; min-width: 0 }
.byline { display: flex; flex-wrap: wrap; gap: 0 .5rem; align-items: baseline }
.side { color: var(--party-text); font-size: .8rem; font-weight: 600 }
time { color: var(--muted-foreground); font-size: .8rem }
.text { white-space: pre-wrap }

.asked { display: grid; gap: .2rem; padding: .6rem .85rem; border-radius: var(--radius); background: var(--party-tint) }
.act { color: var(--party-text); font-size: .8rem; font-weight: 700 }
.outcome, .asked .link { font-size: .8rem }
.outcome { color: var(--muted-foreground) }
.quote {
  margin-inline: 0;
  overflow: hidden;
  padding-inline-start: .6rem;
  border-inline-start: 2px solid var(--border);
  color: var(--muted-foreground);
  font-size: .85rem;
  text-decoration: none;
  text-overflow: ellipsis;
  white-space: nowrap;
}
.quote .act { margin-inline-end: .5rem }
.attachment {
  display: flex;
  gap: .4rem;
  align-items: center;
  justify-self: start;
  padding: .25rem .6rem;
  border: 1px solid var(--border);
  border-radius: var(--radius);
  background: var(--card);
  font-size: .85rem;
  text-decoration: none;
}
