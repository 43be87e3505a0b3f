.chart { margin: 1.5rem 0; padding-left: 2rem; color: var(--muted-foreground); font-size: 0.8rem }
.plot { position: relative; height: 9rem; border-bottom: 1px solid var(--border) }
svg { display: block; width: 100%; height: 100%; overflow: visible }
.band { fill: color-mix(in oklab, var(--reserved) 20%, transparent) }
.total { fill: none; stroke: var(--primary-text); stroke-width: 2.5; stroke-linejoin: round; vector-effect: non-scaling-stroke }
.tick { position: absolute; right: calc(100% + 0.5rem); translate: 0 -50%; line-height: 1 }
.level { color: light-dark(#8a5a0b, #e8b45c); font-weight: 600 }
figcaption { display: flex; justify-content: space-between; gap: 0.5rem; margin-top: 0.4rem; font-size: inherit }

.movements { padding: 0; list-style: none }
.movements li { display: grid; grid-template-columns: 6.5rem minmax(0, 1fr) auto; gap: 0.75rem; margin: 0; padding-block: 0.3rem; overflow-wrap: anywhere }
.link { justify-self: start; align-self: start }
