.selector-rows { --gap: 0.5rem }
.selector-rows > :is(h3, p) { margin: 0 }
.selector { flex: 1; min-width: 0; display: grid; grid-template-columns: 1fr 2fr 10rem auto; gap: 0.5rem; align-items: start }
.selector input { width: 100% }
.match-field input { font-family: var(--font-mono, ui-monospace, monospace) }
.taken { padding-top: 0.45rem; font-size: 0.85rem }

@media (max-width: 44rem) {
  .selector { grid-template-columns: 1fr auto }
  .selector > :not(.taken, button) { grid-column: 1 / -1 }
}
