@import "stet/look";

/* Garden green on seed-packet paper. A screen's own rules are in a sheet beside its file. */
@palette { color: #35633a; gray: warm }

:root {
  --font-heading: "Iowan Old Style", "Palatino Linotype", Palatino, Georgia, "Liberation Serif", serif;
  --font-size: 15px;
  --background: light-dark(#faf6ec, #191a15);
  --card: light-dark(#fffdf8, #23241e);
  --reserved: #d9962b;
  --spare: #5f9b4d;
}

h1 { font-size: clamp(1.6rem, 4vw, 2.2rem); letter-spacing: -0.01em }
h2 { font-family: var(--font-heading); font-size: 1.35rem }
.brand { font-family: var(--font-heading); font-size: 1.2rem; color: var(--primary-text) }
.account { text-decoration: none }

/* Rows */
.list > li > div { overflow-wrap: anywhere }
.list:empty, .cards:empty { display: none }
.cards { display: grid; gap: 1rem; padding: 0; list-style: none }
.tiles { grid-template-columns: repeat(auto-fill, minmax(min(19rem, 100%), 1fr)) }
.thumb { width: 3rem; height: 3rem; border-radius: 0.6rem }
.title { font: 700 1.1rem var(--font-heading); color: inherit; text-decoration: none }
a.title:hover { text-decoration: underline }
.list .alert { margin-top: 0.5rem }
.note { margin: 0.25rem 0 0; white-space: pre-line }

/* Forms */
.choices { display: grid; gap: 0.5rem }
.choices label { padding: 0.6rem 0.75rem; border: 1px solid var(--border); border-radius: var(--radius) }
.choices label:has(:checked) { border-color: var(--primary); background: color-mix(in oklab, var(--primary) 8%, transparent) }
.short-form { max-width: 28rem }
.field-row { display: grid; grid-template-columns: repeat(auto-fit, minmax(7.5rem, 1fr)); gap: 1rem; align-items: start }
.hint { color: var(--muted-foreground); font-size: 0.875rem }
.field-row + .hint { margin-top: -0.5rem }

/* Signing in */
.porch { display: grid; gap: 2rem 5rem; align-content: center; align-items: center; min-height: 100dvh; max-width: 62rem; margin-inline: auto; padding: 1.5rem }
.porch > header { display: grid; gap: 1.25rem; font-size: 1.05rem }
.porch .brand { display: flex; align-items: center; gap: 0.5rem; font-weight: 700; text-decoration: none }
.motto { font: 700 clamp(2rem, 5vw, 3.2rem) / 1.08 var(--font-heading); text-wrap: balance }
@media (min-width: 50rem) { .porch { grid-template-columns: 1fr 24rem } }
.sign-in { width: 100%; max-width: 24rem; margin-inline: auto }
.signed-out { visibility: hidden }
.sign-in-again { width: 26rem; border: 0; background: none; box-shadow: none }
.sign-in-again[open] { display: grid; gap: 1rem }
.sign-in-again > .row { order: -1 }
.sign-in-again::backdrop { background: var(--background) }
fieldset[name=code] { display: contents }
