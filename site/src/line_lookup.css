.lookup label { max-width: none }
.lookup input { font-family: var(--font-mono, ui-monospace, monospace) }
.answer p { margin: 0 }
.lines { flex: 1 1 14rem; min-width: 0 }

@media print { .lookup { display: none } }
