.lot-number {
  display: inline-grid;
  place-items: center;
  min-width: 1.75rem;
  height: 1.75rem;
  padding-inline: 0.25rem;
  border: 1.5px solid currentColor;
  border-radius: 1rem;
  background: var(--card);
  font-size: 0.8rem;
  font-weight: 700;
}

.pattern { font-family: var(--font-mono, ui-monospace, monospace); font-size: 0.85rem; overflow-wrap: anywhere }
.blank { padding-inline: 0.3em; border-radius: 2px; background: var(--muted); color: var(--primary-text) }
.match { padding: 0.1em 0.3em; border-radius: 2px; background: var(--muted) }
.selector-name { margin-right: 0.25rem; overflow-wrap: anywhere }
.except { margin-left: 0.25rem; color: var(--primary-text); font-size: 0.85rem; font-weight: 600 }
