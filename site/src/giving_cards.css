.card { margin: 0; overflow-wrap: anywhere }
h3, p { margin: 0 }

.request { display: grid; gap: 1rem 2rem }
.request > .stack { --gap: 0.75rem; align-content: start }
.heading { display: flex; align-items: center; gap: 0.75rem }
.purpose { display: flex; align-items: center; gap: 0.5rem; font-weight: 600 }
.answer { grid-column: 1 / -1 }
.answer .alert { flex: 1 1 16rem; max-width: none }
blockquote { margin: 0; border-left: 3px solid var(--border); color: inherit; font-style: italic }
@media (min-width: 48rem) { .request { grid-template-columns: minmax(0, 3fr) minmax(0, 2fr) } }

.envelope { position: relative }
.envelope h3, .seed { padding-right: 3.5rem }
.stamp { position: absolute; top: 1rem; right: 1rem; border-radius: 0; outline: 3px dotted var(--card); outline-offset: -1.5px; rotate: 4deg }
address { flex: 1; font-style: normal; font-size: 1.05rem; user-select: all }
