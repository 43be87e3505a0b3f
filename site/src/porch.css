.porch { display: grid; gap: 2rem 5rem; align-content: center; align-items: center; min-height: 100dvh; max-width: 62rem; margin-inline: auto; padding: 1.5rem }
header { display: grid; gap: 1.25rem; font-size: 1.05rem }
header p { margin: 0 }
header :global(.brand) { display: flex; align-items: center; gap: 0.5rem; font-weight: 700; text-decoration: none }
.motto { font: 700 clamp(1.8rem, 4vw, 2.6rem) / 1.08 var(--font-heading); text-wrap: balance }
@media (min-width: 50rem) { .porch { grid-template-columns: 1fr 24rem } }

.fan { display: flex; margin-top: 0.5rem }
.front { width: min(5.5rem, 19%); aspect-ratio: 3 / 4; border: 0.3rem solid var(--card); border-radius: 0.3rem; box-shadow: 0 2px 8px #3b2f1233; rotate: -5deg }
.front:nth-child(even) { rotate: 4deg; translate: 0 0.4rem }
