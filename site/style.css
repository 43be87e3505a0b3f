@import "stet/look";

/* Garden green on seed-packet paper. A screen's own rules are in a sheet beside its file. */
@palette { color: #35633a; gray: warm }

:root {
  --font-heading: "Iowan Old Style", "Palatino Linotype", Palatino, Georgia, "Liberation Serif", serif;
  --font-size: 15px;
  --background: light-dark(#faf6ec, #191a15);
  --card: light-dark(#fffdf8, #23241e);
  --paper: light-dark(#fffdf8, #a9a590); /* The drawings have dark lines, so this stays light. */
  --reserved: #d9962b;
  --spare: #5f9b4d;
}

h1 { font-size: clamp(1.6rem, 4vw, 2.2rem); letter-spacing: -0.01em }
h2 { font-family: var(--font-heading); font-size: 1.35rem }
.brand { font-family: var(--font-heading); font-size: 1.2rem; color: var(--primary-text) }
.flow > section { border-top: 1px solid var(--border) }
.refused { max-width: 34rem; margin: 3rem auto }
nav .badge { min-width: 1.4em; justify-content: center; border-radius: 1em; background: var(--primary); color: var(--primary-foreground); font-weight: 600 }
nav .badge.danger { background: #b3261e; color: white }
.account { text-decoration: none }

/* Rows */
.list > li { flex-wrap: wrap; align-items: center; gap: 0.5rem 0.85rem }
.list > li > div { overflow-wrap: anywhere }
.list > li > div > small { white-space: normal }

/* On a phone, a row's buttons go under its text, past the picture. */
@media (max-width: 40rem) {
  .list > li { align-items: start }
  .list > li > div { flex: 1 0 calc(100% - 4rem) }
  .list > li > div + :is(button, .badge) { margin-inline-start: 3.85rem }
}

.list:empty, .cards:empty { display: none }
.cards { display: grid; gap: 1rem; padding: 0; list-style: none }
.tiles { grid-template-columns: repeat(auto-fill, minmax(min(19rem, 100%), 1fr)) }
.list .avatar { width: 3rem; height: 3rem; font-size: 1rem }
.thumb { width: 3rem; height: 3rem; border-radius: 0.6rem }
.title { font: 700 1.1rem var(--font-heading); color: inherit; text-decoration: none }
a.title:hover { text-decoration: underline }
.give-to-all { justify-self: start; margin-top: 0.5rem }
.list .alert { width: fit-content; margin-top: 0.5rem }
.person-buttons { display: flex; flex-wrap: wrap; justify-content: end; gap: 0.25rem }
td.wrapped { max-width: 20rem; white-space: normal; overflow-wrap: anywhere }
.note { margin: 0.25rem 0 0; white-space: pre-line }

/* Forms */
.choices { display: grid; gap: 0.5rem }
.choices label { padding: 0.6rem 0.75rem; border: 1px solid var(--border); border-radius: var(--radius) }
.choices label:has(:checked) { border-color: var(--primary); background: color-mix(in oklab, var(--primary) 8%, transparent) }
.picker { display: grid; width: 18rem; max-width: 100% }
.short-form { max-width: 28rem }
.field-row { display: grid; grid-template-columns: repeat(auto-fit, minmax(7.5rem, 1fr)); gap: 1rem; align-items: start }
.hint { margin: 0; color: var(--muted-foreground); font-size: 0.875rem }
.field-row + .hint { margin-top: -0.5rem }

/* Signing in */
.sign-in { width: 100%; max-width: 24rem; margin-inline: auto }
.signed-out { visibility: hidden }
.sign-in-again { width: 26rem; border: 0; background: none; box-shadow: none }
.sign-in-again[open] { display: grid; gap: 1rem }
.sign-in-again > .row { order: -1 }
.sign-in-again::backdrop { background: var(--background) }
fieldset[name=code] { display: contents }
