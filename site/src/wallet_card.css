.gauge { height: 1.25rem }
.legend { display: grid; grid-template-columns: repeat(auto-fill, minmax(9.25rem, 1fr)); gap: 0.75rem; margin: 0 }
dt { display: flex; align-items: center; gap: 0.4rem; color: var(--muted-foreground); font-size: 0.85rem; font-weight: 400 }
dd { margin: 0; font-size: 1.35rem; font-weight: 600; font-variant-numeric: tabular-nums }
.seal { display: flex; align-items: center; gap: 0.4rem; margin-block: auto 0; font-size: 0.85rem }
