.funnel, .legend {
  --offered: color-mix(in oklab, var(--primary-text) 32%, var(--card));
  --hatched: repeating-linear-gradient(-45deg, var(--warning-mark) 0 2px, var(--warning-soft) 2px 7px);
}

.funnel { margin: 0; padding: 0; list-style: none }
li {
  display: grid; grid-template-columns: auto minmax(0, 1fr) minmax(0, 1fr) 6rem;
  column-gap: .75rem; margin: 0;
}
.step-text { display: grid; align-content: start; gap: .4rem; padding-top: .15rem }
li:not(:last-child) .step-text { min-height: 3.6rem; padding-bottom: var(--step-gap, .5rem) }
.step-text > .row { gap: .15rem .5rem }
.skipped strong { color: var(--muted-foreground) }

.stage { display: flex; flex-direction: column; align-items: center }
.bar, .no-bar { flex: none; height: var(--bar-height, 1.75rem); border-radius: 3px }
.bar { min-width: 3px; overflow: hidden; background: var(--offered); print-color-adjust: exact }
.no-bar { border-inline-start: 2px dotted var(--offered) }
.fill { height: 100%; background: var(--success-mark) }
.flagged .bar { background: var(--hatched); box-shadow: inset 0 0 0 1px var(--warning-mark) }
svg { flex: 1 1 0; width: 100%; min-height: 0; fill: var(--offered); opacity: .25 }

.rate { display: grid; align-content: start; text-align: end; font-variant-numeric: tabular-nums }
.rate b { font-size: 1.15rem; line-height: 1.3 }
.rate small { color: var(--muted-foreground) }
.rate small:only-child { padding-top: .25rem }
.rate small + small { padding-bottom: .5rem }
.flagged .rate b { color: var(--warning) }

.legend { gap: .25rem 1rem; font-size: .8rem; color: var(--muted-foreground) }
.legend span { display: inline-flex; align-items: center; gap: .4rem }
.legend i { width: .8rem; height: .8rem; border-radius: 2px; background: var(--offered); print-color-adjust: exact }
.legend .swatch-accepted { background: var(--success-mark) }
.legend .swatch-flagged { background: var(--hatched) }

/* On a phone, each bar goes under its step's text. */
@media (width < 36rem) {
  li { grid-template-columns: auto minmax(0, 1fr) 6rem; row-gap: .4rem }
  li:not(:last-child) { padding-bottom: .75rem }
  li:not(:last-child) .step-text { min-height: 0; padding-bottom: 0 }
  .step-text { grid-column: 2 / -1 }
  .stage { grid-column: 2 }
  svg { display: none }
}
