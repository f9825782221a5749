.members > li { flex-wrap: nowrap }
.who { min-width: 0; overflow-wrap: anywhere }
.take-off { flex: none }
.email { font-family: var(--font-mono, ui-monospace, monospace); font-size: 0.85rem }
