.stamp {
  display: inline-block;
  width: 4.75rem;
  padding-block: 0.1rem;
  border: 1.5px solid var(--foreground);
  background: var(--foreground);
  color: var(--background);
  font-family: var(--font-heading);
  font-weight: 700;
  letter-spacing: 0.08em;
  text-align: center;
  text-transform: uppercase;
  print-color-adjust: exact;
}

.stamp.remove { border: 1.5px dashed var(--primary-text); background: none; color: var(--primary-text) }
.payments { font-size: 0.85rem }
