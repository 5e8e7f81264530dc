.chart {
  --lanes: repeat(3, 1.7rem);
  display: grid;
  grid-template-columns: auto minmax(0, 1fr) auto;
  gap: .25rem .75rem;
  padding-top: 1.4rem;
  font-size: .85rem;
}
.lane-names, .lane-totals { display: grid; grid-template-rows: var(--lanes); align-items: center }
.lane-names span, .lane-totals span { color: var(--party-text); font-weight: 600 }
.lane-totals { text-align: end; font-variant-numeric: tabular-nums }
.axis { display: flex; grid-column: 2; justify-content: space-between; color: var(--muted-foreground) }

.bar { display: flex; print-color-adjust: exact }
.day { position: relative; flex: 1 1 0; min-width: 0 }
.day, .key { background: color-mix(in oklab, var(--foreground) 4%, var(--card)) }
.day.ended, .key.ended { background: color-mix(in oklab, var(--foreground) 12%, var(--card)) }
.day.added, .key.added { background: color-mix(in oklab, var(--office) 28%, var(--card)) }
.day.late, .key.late { background: color-mix(in oklab, var(--destructive) 16%, var(--card)) }
.day i { background: var(--party) }

/* Today isn't anyone's until it has ended. */
.today i { opacity: .45 }

/* The line between two days takes a share of each, so that a long case isn't all lines. */
.lanes .day { display: grid; grid-template-rows: var(--lanes) }
.lanes .day::after { content: ""; position: absolute; inset: 0 0 0 auto; width: min(2px, 14%); background: var(--card) }
.lanes .ended, .lanes .today { cursor: pointer }
.lanes i { margin-block: .2rem }
.lanes .tenant { grid-row: 1 }
.lanes .landlord { grid-row: 2 }
.lanes .office { grid-row: 3 }
.lanes .picked { z-index: 1; border-radius: 2px; outline: 2px solid var(--foreground) }
.lanes .today::before {
  content: "Today\A▾";
  position: absolute;
  bottom: 100%;
  left: 50%;
  translate: -50% 0;
  font-size: .75rem;
  font-weight: 700;
  line-height: .85;
  text-align: center;
  white-space: pre;
}

.small { height: 1.1rem; min-width: 9rem; overflow: hidden; border-radius: 4px }
.small .day { display: flex; flex-direction: column }
.small i { flex: 1 }

.legend { display: flex; flex-wrap: wrap; gap: .25rem 1rem; margin: 0; padding: 0; list-style: none }
.legend li { display: flex; gap: .4rem; align-items: center; margin: 0; color: var(--muted-foreground); font-size: .8rem }
.key { width: .8rem; height: .8rem; border: 1px solid var(--border); border-radius: 2px; print-color-adjust: exact }

/* On a phone the bar takes the whole width, and the totals go under it. */
@media (max-width: 40rem) {
  .chart { grid-template-columns: minmax(0, 1fr) }
  .lanes .day::after { content: none }
  .axis { grid-area: 2 / 1 }
  .lane-names, .lane-totals { grid-template: auto / repeat(3, 1fr); text-align: center }
  .lane-names { grid-row: 3 }
  .lane-totals { grid-row: 4; margin-top: -.35rem }
}
