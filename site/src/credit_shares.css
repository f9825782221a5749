.shares { display: grid; grid-template-columns: auto minmax(4rem, 1fr) auto; gap: 0.4rem 1rem; max-width: 48rem; margin-bottom: 0; padding: 0 }
.shares li { display: grid; grid-column: 1 / -1; grid-template-columns: subgrid; align-items: center; margin: 0 }
.bar { display: flex; height: 0.7rem }
.bar > :first-child { background: color-mix(in srgb, var(--foreground) 40%, var(--card)) }
.used { background: color-mix(in srgb, var(--foreground) 12%, var(--card)) }
.credit { text-align: right; font-variant-numeric: tabular-nums }
.total-left { margin-block: 0.75rem 0 }
