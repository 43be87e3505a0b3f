form > p { margin: 0 }
.askers { max-height: 45dvh; overflow-y: auto; margin: 0; padding: 0; list-style: none; overflow-wrap: anywhere }
.askers li { margin: 0; padding-block: 0.6rem; border-top: 1px solid var(--border) }
.askers .row { justify-content: space-between }
.askers p { margin: 0.25rem 0 0 }
