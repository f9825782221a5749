.progress { display: flex; flex-wrap: wrap; gap: 0.25rem; margin: 0; padding: 0; list-style: none; font-size: 0.85rem }
.progress li { margin: 0; padding: 0.3rem 0.6rem; border-bottom: 3px solid var(--foreground); color: var(--muted-foreground) }
.progress [aria-current] { border-color: var(--primary-text); color: var(--primary-text); font-weight: 600 }
.progress [aria-current] ~ li { border-color: var(--border) }

@media print { .progress { display: none } }
