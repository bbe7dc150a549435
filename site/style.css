@import "stet/look";

/* Ink on paper. Green is kept for what was accepted, and amber for a step that's flagged. */
@palette { color: #27406b; gray: warm }

:root {
  --font-serif: "Iowan Old Style", Charter, Georgia, "Liberation Serif", serif;
  --font-heading: var(--font-serif);
}

h1 { font-size: 2rem }
h2 { font-size: 1.35rem }
.brand { font-family: var(--font-serif); font-size: 1.15rem }
.columns { align-items: start }

/* Signing in */
.welcome { display: grid; place-items: center; min-height: 100dvh; padding: 1rem; background: var(--sidebar) }
.sign-in { width: 100%; max-width: 27rem; margin-inline: auto; padding: 2rem }
.sign-in > svg { width: 2.25rem; height: 2.25rem; color: var(--primary-text) }
.sign-in h1 { font-size: 1.75rem }
.signed-out { visibility: hidden }
.sign-in-again { width: 30rem; border: 0; background: none; box-shadow: none }
.sign-in-again[open] { display: grid; gap: 1rem }
.sign-in-again > .row { order: -1 }
.sign-in-again::backdrop { background: var(--background) }
fieldset[name=code] { display: contents }
