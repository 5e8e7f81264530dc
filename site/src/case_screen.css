.case { display: grid; margin-top: 1.5rem; gap: 1.5rem 2rem; grid-template-columns: minmax(0, 1fr) }
.opened { white-space: nowrap }

@media (max-width: 40rem) {
  header > button, header > .button { padding-inline: .5rem; font-size: .85rem }
}

@media (min-width: 56rem) {
  .case { grid-template-columns: minmax(0, 1fr) 21rem; grid-template-rows: auto 1fr; align-items: start }
  .conversation { grid-area: 1 / 1 / 3 }
}

.people ul { display: grid; gap: .6rem; margin: 0; padding: 0; list-style: none }
.people li { display: flex; gap: .6rem; align-items: center; margin: 0; line-height: 1.25 }
.people li small { display: block; color: var(--party-text); font-weight: 600 }
.not-joined { --gap: .5rem; margin-top: .25rem }
.handover { font-size: .85rem }

.closed { display: flex; flex-wrap: wrap; gap: .5rem 1rem; align-items: center; justify-content: space-between }
.closed p { margin: 0 }
