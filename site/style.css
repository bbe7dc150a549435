@import "stet/look";

/* Ink on paper. Green is kept for what was accepted, and amber for a step that's flagged. */
@palette { color: #27406b; gray: warm }

:root {
  --font-serif: "Iowan Old Style", Charter, Georgia, "Liberation Serif", serif;
  --font-heading: var(--font-serif);
}

/* What people type can be one long word, and it turns up on every screen. */
body { overflow-wrap: anywhere }
[role=option], .list small { white-space: normal }
.brand, [popover] small { overflow-wrap: normal }  /* A filter's counts are in a popover. */
.own-name { max-width: 12vw; overflow: hidden; text-overflow: ellipsis }

h1 { font-size: 2rem }
h2 { font-family: var(--font-serif); font-size: 1.35rem }
.brand { font-family: var(--font-serif); font-size: 1.15rem }
.columns { align-items: start }

/* What several screens share */
.quiet { color: inherit; text-decoration: none }
.quiet:hover { text-decoration: underline }
.back { display: flex; align-items: center; gap: .35rem; width: fit-content; margin-bottom: .5rem; color: var(--muted-foreground) }
.with-icon { display: inline-flex; align-items: center; gap: .35rem }
.with-icon > svg { flex: none }
.prose, .contract-text { white-space: pre-line }
.contract-text { font-family: var(--font-serif); font-size: 1.05rem; line-height: 1.5 }
p.prose, p.contract-text { max-width: 46rem }
textarea.contract-text { min-height: 8rem; white-space: pre-wrap }
dialog.roomy { width: 40rem }
.step-number {
  display: inline-grid; place-items: center; flex: none; width: 1.6rem; height: 1.6rem;
  border-radius: 50%; background: var(--selected); color: var(--primary-text);
  font-size: .8rem; font-weight: 600;
}

/* Funnels */
.stats { grid-template-columns: repeat(3, minmax(0, 1fr)) }
.stats > div { display: grid; grid-row: span 3; grid-template-rows: subgrid; row-gap: 0 }
select.period { width: auto }
.flags { display: grid; gap: .5rem; padding: 0; list-style: none }
.flags > li {
  display: flex; align-items: center; gap: .75rem; margin: 0; padding: .75rem 1rem;
  border-radius: var(--radius); background: var(--warning-soft);
}
.flags > li > div { flex: 1; min-width: 0 }
.flags p { max-width: none; margin: 0 }
.flags svg { flex: none; color: var(--warning) }
.flags button { border: 1px solid var(--input); background: var(--card) }
.bends { padding: 0; list-style: none }
.bends > li { margin: 0 }
.bends > li + li { border-top: 1px solid var(--border) }
.bends a { display: grid; grid-template-columns: minmax(0, 1fr) 8.5rem 8.5rem auto; align-items: center; gap: 0 .75rem; padding-block: .6rem }
@media (width < 36rem) {
  .bends a { grid-template-columns: 1fr 1fr auto }
  .bends b { grid-column: 1 / -1 }
}
.funnel-cards { display: grid; grid-template-columns: repeat(auto-fill, minmax(min(28rem, 100%), 1fr)); gap: 1rem }
.funnel-cards > .card { position: relative; align-content: start }
.funnel-cards > .card:hover { border-color: var(--input) }
.funnel-cards a::after { content: ""; position: absolute; inset: 0 }
.funnel-cards h3 { font-family: var(--font-serif); font-size: 1.2rem }
.full-funnel .contract-text { margin: 0; padding-inline-end: 1.5rem }
.full-funnel { --bar-height: 2.5rem; --step-gap: 1.75rem }
.ending-totals { display: flex; flex-wrap: wrap; gap: .25rem 1.25rem; margin: 0; padding-top: .75rem; border-top: 1px solid var(--border); font-size: .85rem }
.ending-totals > div { display: flex; gap: .4rem }
.ending-totals dt { color: var(--muted-foreground); font-weight: 400 }
.ending-totals dd { margin: 0; font-weight: 600; font-variant-numeric: tabular-nums }
.trail { display: flex; flex-wrap: wrap; gap: .35rem; margin: 0; padding: 0; list-style: none }
td:has(.trail, .terms) { flex-basis: 100% }
.trail > li { display: flex; align-items: center; margin: 0 }
.trail > li + li::before { content: "→"; margin-inline-end: .35rem; color: var(--muted-foreground) }
.trail .badge { flex-shrink: 1; white-space: normal }
.terms { --gap: .5rem; justify-items: start; padding-block: .35rem }
.terms p { margin: 0 }
.version { display: grid; grid-template-columns: minmax(0, 1fr) auto; gap: 1rem; padding-top: 1rem; border-top: 1px solid var(--border) }

/* Editing a ladder */
.ladder { margin-bottom: 1rem }
.ladder > li { align-items: start; padding: 1rem }
.rung { display: flex; flex: 1; gap: .75rem; min-width: 0 }
.rung > .stack { --gap: .5rem; flex: 1; min-width: 0 }

/* The form for a report */
form.report { max-width: none }
.name-and-date { display: flex; flex-wrap: wrap; gap: 1rem }
.name-and-date > :first-child { flex: 1 1 18rem }
.namesake { display: block; margin-top: .35rem }
.clause-chooser { display: grid; gap: .5rem; padding: 1rem; border: 1px dashed var(--input); border-radius: var(--radius) }
.choices, .offers-made { --gap: .5rem }
:is(.choices, .offers-made) h3 { font: 500 .85rem var(--font-sans); color: var(--muted-foreground) }
.choice {
  display: flex; align-items: center; gap: .65rem; width: 100%; padding: .6rem .75rem;
  border: 1px solid var(--border); border-radius: var(--radius); text-align: start; white-space: normal;
}
.choice:hover { background: var(--muted) }
.choice[aria-pressed=true] { border-color: var(--ring); background: var(--selected) }
.choice > span:not([class]) { flex: 1; min-width: 0 }
.choice small { display: -webkit-box; -webkit-box-orient: vertical; -webkit-line-clamp: 2; overflow: hidden; color: var(--muted-foreground) }
details > .choice { margin-top: .5rem }
.offers-made label:has([type=radio]) { flex: 1; align-items: center }
.offers-made label > span { display: grid }
.offers-made li:has(:checked) { background: var(--success-soft) }
.offers-made label.other-ending { flex: none; padding: .75rem; border: 1px solid var(--border); border-radius: var(--radius) }
.offers-made > p:has(b) { margin: 0 }
.other-ending:has(:checked) { background: var(--selected) }
.offers-made [role=status]:empty { display: none }
.deal-status .row { --gap: 1.5rem }

/* A deal's report */
.rounds { display: grid; gap: .5rem; padding: 0; list-style: none }
.rounds > li {
  display: grid; grid-template-columns: 4rem minmax(0, 1fr); align-items: baseline; gap: .5rem; margin: 0;
  padding: .75rem 1rem; border-radius: var(--radius); background: var(--muted);
}
.rounds > .accepted { background: var(--success-soft) }
.matches { display: grid; gap: .5rem; padding: 0; list-style: none }
.matches > li { margin: 0 }
.agreed-terms { padding: .75rem 1rem; border-radius: var(--radius); background: var(--selected) }

/* Signing in */
.welcome { display: grid; place-items: center; min-height: 100dvh; padding: 1rem; background: var(--sidebar) }
.sign-in { width: 100%; max-width: 27rem; margin-inline: auto; padding: 2rem }
.sign-in > svg { width: 2.25rem; height: 2.25rem; color: var(--primary-text) }
.sign-in h1 { font-size: 1.75rem }
.signed-out { visibility: hidden }
.sign-in-again { width: 30rem; border: 0; background: none; box-shadow: none }
.sign-in-again[open] { display: grid; gap: 1rem }
.sign-in-again > .row { order: -1 }
.sign-in-again::backdrop { background: var(--background) }
