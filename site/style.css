@import "stet/look";

/* Ink on paper. Green is kept for what was accepted, and amber for a step that's flagged. */
@palette { color: #27406b; gray: warm }

:root {
  --font-serif: "Iowan Old Style", Charter, Georgia, "Liberation Serif", serif;
  --font-heading: var(--font-serif);
}

h1 { font-size: 2rem }
h2 { font-size: 1.35rem }
.brand { font-family: var(--font-serif); font-size: 1.15rem }
.columns { align-items: start }

/* What several screens share */
.quiet { color: inherit; text-decoration: none }
.quiet:hover { text-decoration: underline }
.back { display: flex; align-items: center; gap: .35rem; width: fit-content; margin-bottom: -1rem; color: var(--muted-foreground) }
.prose, .contract-text { white-space: pre-line; overflow-wrap: anywhere }
.contract-text { font-family: var(--font-serif); font-size: 1.05rem; line-height: 1.5 }
p.prose, p.contract-text { max-width: 46rem }
textarea.contract-text { min-height: 8rem; white-space: pre-wrap }
dialog.roomy { width: 40rem }
.step-number {
  display: inline-grid; place-items: center; flex: none; width: 1.6rem; height: 1.6rem;
  border-radius: 50%; background: var(--selected); color: var(--primary-text);
  font-size: .8rem; font-weight: 600;
}

/* Editing a ladder */
.ladder > li { align-items: start; padding: 1rem }
.rung { display: flex; flex: 1; gap: .75rem; min-width: 0 }
.rung > .stack { --gap: .5rem; flex: 1; min-width: 0 }

/* A deal's report */
.rounds { display: grid; gap: .5rem; padding: 0; list-style: none }
.rounds > li {
  display: grid; grid-template-columns: 4rem minmax(0, 1fr); align-items: baseline; gap: .5rem; margin: 0;
  padding: .75rem 1rem; border-radius: var(--radius); background: var(--muted);
}
.rounds > .accepted { background: var(--success-soft) }

/* Signing in */
.welcome { display: grid; place-items: center; min-height: 100dvh; padding: 1rem; background: var(--sidebar) }
.sign-in { width: 100%; max-width: 27rem; margin-inline: auto; padding: 2rem }
.sign-in > svg { width: 2.25rem; height: 2.25rem; color: var(--primary-text) }
.sign-in h1 { font-size: 1.75rem }
.signed-out { visibility: hidden }
.sign-in-again { width: 30rem; border: 0; background: none; box-shadow: none }
.sign-in-again[open] { display: grid; gap: 1rem }
.sign-in-again > .row { order: -1 }
.sign-in-again::backdrop { background: var(--background) }
fieldset[name=code] { display: contents }
