@import "stet/look";

/* The build works out the page's colors from this one, which is terracotta. */
@palette { color: #b4502b; gray: warm }

:root {
  --radius: 0.75rem;
  --font-heading: ui-rounded, "Arial Rounded MT Bold", system-ui, sans-serif;
  --background: light-dark(#faf4ea, #191412);
  --card: light-dark(#fff, #251e1b);
  --short: light-dark(#b3261e, #ff9186);
  --covered: light-dark(#8f5a00, #f0b53c);
  --safe: light-dark(#27704a, #6fcf97);
}

.is-short { --tone: var(--short) }
.is-covered { --tone: var(--covered) }
.is-safe { --tone: var(--safe) }
.mascot { flex: none; width: clamp(4.5rem, 14vw, 8rem); height: auto }
.occasion { margin: 0; font-weight: 600 }

h1, h2, h3, .brand { font-weight: 750 }
.alert { max-width: none }
.cards { display: grid; gap: 0.6rem; padding: 0; list-style: none }
.cards:empty { display: none }

/* The bar */
/* Only the user's name gives way to the rest. */
.shell > header > .brand, .shell > header > nav { flex-shrink: 0 }
.account-link { flex-wrap: nowrap; min-width: 0; color: inherit; text-decoration: none }
.account-link > .wide-only { overflow: hidden; white-space: nowrap; text-overflow: ellipsis }

/* A teacher's links don't fit in a line on a tablet, so each has its words under its icon. */
@media (48rem < width < 68rem) {
  .shell > header > nav:has(> :nth-child(3)) > a {
    flex-direction: column;
    gap: 0;
    height: auto;
    padding: 0.2rem 0.4rem;
    font-size: 0.75rem;
  }
}

/* On a small phone, equal widths would run the longer ones together. */
@media (width < 28rem) {
  .shell > header > nav:has(> :nth-child(6)) > a { flex-basis: auto }
}

/* Forms */
/* A dialog that's drawn in a table's cell would take on that cell's alignment. */
dialog { white-space: normal; text-align: start }
.short-form { max-width: 28rem }
.form-row {
  display: flex;
  flex-flow: row wrap;
  align-items: start;
  gap: 0.75rem;
  max-width: none;
}
.form-row > div { flex: 1 1 9rem }
.form-row > div:first-child { flex: 3 1 14rem }
.form-row > button { margin-top: 1.6rem }
.form-row > .form-error { flex-basis: 100% }
.family-field, .suggesting { display: grid; gap: 0.35rem }

/* Signing in */

.sign-in { width: min(26rem, 100% - 1.5rem); margin: 6vh auto }
.signed-out { visibility: hidden }
.sign-in-again { width: 26rem; border: 0; background: none; box-shadow: none }
.sign-in-again .sign-in { width: 100%; margin: 0 }
.sign-in-again[open] { display: grid; gap: 1rem }
.sign-in-again > .row { order: -1 }
.sign-in-again::backdrop { background: var(--background) }
fieldset[name=code] { display: contents }
