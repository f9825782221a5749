/* The boxed block in the corner of an engineering drawing. */
.title-block { border: 2px solid var(--foreground); background: var(--card) }
.name { display: flex; flex-wrap: wrap; align-items: center; justify-content: space-between; gap: 1rem; padding: 1.25rem; border-left: 0.75rem solid var(--safety-orange) }
.name h2 { margin: 0; font-size: 1.9rem }
.name p { margin: 0; color: var(--muted-foreground) }

dl { display: grid; grid-template-columns: repeat(4, 1fr); gap: 1px; margin: 0; padding-top: 1px; background: var(--foreground) }
dl > div { padding: 0.75rem 1.25rem; background: var(--card) }
dt { color: var(--muted-foreground); font-size: 0.85rem; font-weight: 400 }
dd { margin: 0; font-size: 1.35rem; font-weight: 600; font-variant-numeric: tabular-nums }

.procedure { font-size: 1.05rem }
.match-key { display: block }
.selectors { margin-block: 0.25rem 0.5rem }

@media (max-width: 44rem) { dl { grid-template-columns: repeat(2, 1fr) } }
@media print { .tools { display: none } dl { print-color-adjust: exact } }
