.gauge { position: relative; display: flex; height: 0.5rem; border-radius: 0.25rem; background: var(--border) }
.reserved { border-radius: 0.25rem 0 0 0.25rem; background: var(--reserved) }
.spare { border-radius: 0 0.25rem 0.25rem 0; background: var(--spare) }
.notch { position: absolute; inset-block: -0.2rem; width: 2px; margin-left: -1px; border-radius: 1px; background: var(--foreground) }

.key { display: flex; gap: 1rem; margin: 0 0 0 auto; color: var(--muted-foreground); font-size: 0.85rem }
.key i { display: inline-block; width: 1rem; height: 0.5rem; margin-right: 0.4rem; border-radius: 0.25rem }
