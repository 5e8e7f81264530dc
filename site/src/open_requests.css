aside { --gap: .75rem }
.request {
  display: grid;
  gap: .4rem;
  padding: .75rem .9rem;
  border: 1px solid color-mix(in oklab, var(--party) 35%, var(--card));
  border-radius: var(--radius);
  background: var(--party-tint);
}
.heading { display: flex; gap: .75rem; align-items: center; justify-content: space-between }
h3, .age { margin: 0; color: var(--party-text); font: 700 .85rem var(--font-sans) }
.request > :not(.typed) { margin: 0 }
.kind { color: var(--muted-foreground); font-size: .8rem; font-weight: 600 }
.promise { flex-wrap: wrap; row-gap: .2rem; font-size: .85rem; font-weight: 600 }
p.text {
  display: -webkit-box;
  overflow: hidden;
  -webkit-box-orient: vertical;
  -webkit-line-clamp: 4;
}
a { color: var(--muted-foreground); font-size: .8rem }
