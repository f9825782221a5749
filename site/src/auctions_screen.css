.auctions { padding: 0; list-style: none }
.auctions > li { position: relative; gap: 0.75rem; margin: 0; border-left-width: 0.5rem }
.auctions > .is-open { border-left-color: var(--safety-orange) }
.about { flex: 1 1 18rem }
.about h2 { margin: 0 0 0.15rem }
.auctions a { color: inherit; text-decoration: none }
.auctions a::after { content: ""; position: absolute; inset: 0 }
.auctions a:hover { color: var(--primary-text) }
.auctions button { position: relative }

.how { display: grid; grid-template-columns: repeat(auto-fit, minmax(13rem, 1fr)); gap: 1.5rem; padding: 0; list-style: none }
.how li { margin: 0; counter-increment: step; color: var(--muted-foreground) }
.how h3 { margin-bottom: 0.4rem; color: var(--foreground); font-size: 1.1rem }
.how h3::before { content: counter(step) ". "; color: var(--primary-text) }

@media (max-width: 44rem) {
  .new-auction { flex-wrap: wrap }
  .new-auction > div:first-child { flex-basis: 100% }
}
