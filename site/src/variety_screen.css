.hero { display: grid; grid-template-columns: auto minmax(0, 1fr); gap: 1rem 2rem; align-items: start }
.portrait { width: clamp(4.5rem, 18vw, 11rem); aspect-ratio: 1; border-radius: 1rem }
.prose { max-width: 42rem; white-space: pre-line; overflow-wrap: anywhere }
h1 { overflow-wrap: anywhere }
.main { --gap: 2rem }
