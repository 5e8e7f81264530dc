@import "stet/look";

/* The frame is kept close to gray, so that color always means one of the three parties. */
@palette { color: #34496b; gray: warm }

:root {
  --font-heading: "Iowan Old Style", "Palatino Linotype", Charter, Georgia, serif;
  --font-size: 15px;
  --tenant: light-dark(#0f8a7a, #3cc4b0);
  --landlord: light-dark(#d18410, #f0ad45);
  --office: light-dark(#6650d0, #a596fa);
}

/* Each of these gives an element, and what's in it, one party's colors. */
.tenant { --party: var(--tenant); --party-text: light-dark(#0a675b, #6fdccc) }
.landlord { --party: var(--landlord); --party-text: light-dark(#855000, #f5c478) }
.office { --party: var(--office); --party-text: light-dark(#523cb8, #bfb4fc) }
.tenant, .landlord, .office { --party-tint: color-mix(in oklab, var(--party) 11%, var(--card)) }
.tenant > .avatar, .landlord > .avatar, .office > .avatar {
  flex: none;
  background: color-mix(in oklab, var(--party) 20%, var(--card));
  color: var(--party-text);
}

.logo { width: 1.5rem; height: 1.5rem; flex: none }
.logo rect { fill: var(--party) }
.brand { font-family: var(--font-heading) }
.me { display: flex; gap: .5rem; align-items: center; color: inherit; text-decoration: none }
.me .typed { max-width: min(18rem, 20vw); text-overflow: ellipsis; white-space: nowrap }
.unread {
  margin-inline-start: .4rem;
  padding: .05rem .45rem;
  border-radius: 1rem;
  background: var(--primary);
  color: var(--primary-foreground);
  font: 600 .72rem var(--font-sans);
  vertical-align: middle;
  white-space: nowrap;
}

/* Whatever a person typed goes in one of these, so that stacked accents, a long word or a change of
   direction can't reach what's beside it. The padding leaves room for ordinary accents. */
.typed {
  --room: max(0px, (1.7em - 1lh) / 2);
  display: inline-block;
  max-width: calc(100% + .2em);
  margin: calc(-1 * var(--room)) -.1em;
  padding: var(--room) .1em;
  overflow: clip;
  overflow-wrap: anywhere;
  text-decoration: inherit;
}
p.typed { display: block }

/* Stet draws these, and they can quote what was typed. */
.avatar, .field-error, .form-error, #notices > * { overflow: clip; overflow-wrap: anywhere }

form > p { max-width: none; margin: 0 }
.narrow-form { max-width: 32rem }

@media print {
  .screen-only { display: none }
}

.sign-in { width: 100%; max-width: 24rem; margin-inline: auto }
.signed-out { visibility: hidden }
.sign-in-again { width: 26rem; border: 0; background: none; box-shadow: none }
.sign-in-again[open] { display: grid; gap: 1rem }
.sign-in-again > .row { order: -1 }
.sign-in-again::backdrop { background: var(--background) }
