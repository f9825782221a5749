.who { flex: 1; min-width: 0; overflow-wrap: anywhere }
.email { font-family: var(--font-mono, ui-monospace, monospace); font-size: 0.85rem }
