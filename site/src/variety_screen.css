.variety { display: grid; gap: 2rem 3rem; grid-template-columns: minmax(0, 1fr); align-items: start }
.variety aside { display: contents }
.tips { order: 1 }

/* On a phone, the total comes straight after the name, and the tips come last. */
@media (min-width: 56rem) {
  .variety { grid-template-columns: minmax(0, 1fr) 20rem; grid-template-rows: auto auto 1fr }
  .variety aside { display: grid; gap: 1rem; grid-area: 1 / 2 / 4 }
}

.hero { display: grid; grid-template-columns: auto minmax(0, 1fr); gap: clamp(1rem, 3vw, 1.75rem); align-items: start }
.portrait { width: clamp(4.5rem, 16vw, 10rem); aspect-ratio: 1; border-radius: 1rem }
.prose { white-space: pre-line; overflow-wrap: anywhere }
h1 { overflow-wrap: anywhere }
.card { --gap: 0.75rem; margin: 0 }
.coming { color: var(--primary-text); font-weight: 600 }
