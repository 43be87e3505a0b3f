.tally { display: inline-flex; flex-wrap: wrap; gap: 0.35rem }

.record { display: grid; gap: 0.6rem; align-content: start; padding: 1rem; border-radius: var(--radius); background: var(--background) }
.record h4, .record p { margin: 0 }
.record ul { max-height: 13rem; overflow-y: auto; margin: 0; padding: 0; list-style: none }
.record li { display: flex; align-items: center; justify-content: space-between; gap: 0.75rem; margin: 0; padding-block: 0.4rem; border-top: 1px solid var(--border) }
.record small { display: block }
