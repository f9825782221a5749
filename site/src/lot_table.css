small { display: block; color: var(--muted-foreground); font-weight: 400 }
.cover { display: grid; gap: 0.2rem; width: 100% }
.cover .gauge { height: 0.45rem }
.choose { min-width: 4.75rem }
