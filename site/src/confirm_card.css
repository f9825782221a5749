.to-confirm { border-top: 0.35rem solid var(--safety-orange) }
.to-confirm > :is(h2, p) { margin: 0 }
.to-confirm .members { max-width: 38rem }
