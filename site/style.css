@import "stet/look";

@palette { color: #1d6b5c; gray: warm }

/* Most members are over seventy, so the type is large and the controls are roomy. */
:root {
  --font-size: 1.125rem;
  --font-heading: "Iowan Old Style", Palatino, "Palatino Linotype", Georgia, serif;
  --spacing: 5px;
  --radius: 0.75rem;
  --paper: #fbf7ef;
  --gold: #e9b23c;
  --gold-edge: #8f600a;
  --gold-soft: #fdf0d0;
}

@media screen and (prefers-color-scheme: dark) {
  :root { --paper: #121110; --gold-edge: #f5d488; --gold-soft: #332a16 }
}

@media print {
  :root { --paper: none }
}

body { background: var(--paper) }
h1 { font-size: clamp(1.8rem, 7vw, 2.4rem); line-height: 1.15; letter-spacing: -0.01em }
h2 { font-size: 1.5rem; line-height: 1.25 }
h3 { font-size: 1.3rem; line-height: 1.25 }
small, .badge { font-size: 1rem }
input[type=checkbox] { width: 1.4rem; height: 1.4rem }
.shell form { max-width: none }
form button, .card .row > button, .button { min-height: 2.75rem }
.card { background: var(--card) }
.shell > main { max-width: 74rem }
.brand { font-family: var(--font-heading); font-size: 1.35rem; color: var(--primary-text) }

@media (width <= 48rem) {
  .card { padding: 1rem }
  .shell > header > nav > a { font-size: 0.85rem }
}

/* A list whose items are cards. */
.cards { display: grid; gap: 0.875rem; padding: 0; list-style: none }
.cards > li { margin: 0 }

fieldset.cards { border: 0; margin: 0 }

/* A card that's one big checkbox. */
label.tickable {
  display: flex;
  align-items: center;
  justify-content: space-between;
  gap: 1rem;
  max-width: none;
  font-size: 1em;
  cursor: pointer;
}
.tickable input[type=checkbox] { flex: none; width: 2.25rem; height: 2.25rem; margin: 0; border-width: 2px }
.tickable .badge { justify-self: start }
.tickable:hover { border-color: var(--primary) }
.tickable:has(:checked) {
  border-color: var(--primary);
  background: var(--selected);
  box-shadow: 0 0 0 2px var(--primary);
}

/* A card with its buttons at the end, or below it where there's no room. */
.with-buttons { display: flex; flex-wrap: wrap; align-items: center; gap: 1rem }
.with-buttons > :first-child { flex: 1 1 20rem; min-width: 0 }

/* A line at the top of a screen, which leads to something that's easy to miss. */
.signpost {
  display: flex;
  align-items: center;
  justify-content: space-between;
  gap: 0.75rem;
  padding: 0.6rem 1rem;
  border: 2px solid var(--primary);
  border-radius: var(--radius);
  background: var(--selected);
  overflow-wrap: anywhere;
}
.signpost svg { flex: none }

/* A main column, with a narrower one beside it where there's room. */
.with-aside { display: grid; gap: 1.5rem; align-items: start; grid-template-columns: minmax(0, 1fr) }
@media (width >= 60rem) {
  .with-aside { grid-template-columns: minmax(0, 1fr) 23rem }
}

/* A data table takes its color from the card that it's in. */
.card:has(table) { --background: var(--card) }

/* Short facts, each under its label. */
.terms { --column-width: 15rem }
.terms dt { color: var(--muted-foreground); font-size: 1rem }
.terms dd { margin: 0; font-weight: 600 }

.sign-in { width: 100%; max-width: 26rem; margin-inline: auto }
.signed-out { visibility: hidden }
.sign-in-again { width: 28rem; border: 0; background: none; box-shadow: none }
.sign-in-again[open] { display: grid; gap: 1rem }
.sign-in-again > .row { order: -1 }
.sign-in-again::backdrop { background: var(--paper) }
fieldset[name=code] { display: contents }
