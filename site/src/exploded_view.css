figure { margin-inline: 0; border: 1px solid var(--border); background: var(--card); break-inside: avoid }
figcaption { margin: 0; padding: 0.5rem 1rem; border-top: 1px solid var(--border); font-size: 0.85rem }

.shaft { display: flex; flex-wrap: wrap; justify-content: center; row-gap: 1.25rem; padding: 1rem 0.5rem }
.part { flex: none; fill: none; stroke: var(--foreground); stroke-width: 1.5; stroke-linejoin: round }
.center-line { stroke: var(--muted-foreground); stroke-width: 1; stroke-dasharray: 10 3 2 3 }
.solid { fill: color-mix(in srgb, var(--foreground) 14%, var(--card)) }
.solid .hole { fill: var(--foreground) }
.lifted { fill: color-mix(in srgb, var(--safety-orange) 16%, var(--card)); stroke: var(--primary-text) }
.ghost-outline { stroke: var(--muted-foreground); stroke-width: 1; stroke-dasharray: 3 3 }
.ghost-outline :is(.shading, .hole) { display: none }
.shading { stroke-width: 0.5 }
.arrow { stroke: var(--primary-text) }
.leader { stroke-width: 1 }
.callout { fill: var(--card) }
text { fill: var(--foreground); stroke: none; font-size: 12px; font-weight: 700; text-anchor: middle }

@media (max-width: 44rem) { .shaft { zoom: 0.7 } }
