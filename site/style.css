@import "stet/look";

/* A workshop manual: warm paper, black ink, square corners and one safety orange. */
@palette { color: #c2410c; gray: warm; buttons: ink }

:root {
  --radius: 3px;
  --safety-orange: #ea580c;
  --font-heading: "DIN Condensed", Bahnschrift, "Roboto Condensed", "Arial Narrow", "Liberation Sans Narrow", sans-serif;
}

h1, h2, h3, .brand { font-family: var(--font-heading); font-weight: 700; text-transform: uppercase; letter-spacing: 0.03em }
h1 { font-size: 2.1rem }
h2 { font-size: 1.3rem }
.short-form { max-width: 28rem }
.teams { display: grid; grid-template-columns: repeat(auto-fill, minmax(min(21rem, 100%), 1fr)); gap: 1rem }

.sign-in { width: 100%; max-width: 24rem; margin-inline: auto; border-top: 0.5rem solid var(--safety-orange) }
main > .sign-in { margin-top: 8vh }
.signed-out { visibility: hidden }
.sign-in-again { width: 26rem; border: 0; background: none; box-shadow: none }
.sign-in-again[open] { display: grid; gap: 1rem }
.sign-in-again > .row { order: -1 }
.sign-in-again::backdrop { background: var(--background) }
.team > form.row { margin-top: auto; flex-wrap: nowrap }
.members { display: grid; gap: 0.5rem; margin: 0; padding: 0; list-style: none }
.credit-fields { display: grid; grid-template-columns: repeat(auto-fill, minmax(10.5rem, 1fr)); gap: 1rem }
form.full { max-width: none; --code-min-height: 9rem; --code-max-height: 20rem }
.schedule { align-items: start; gap: 1rem }

/* A bar whose parts are as wide as their amounts, and the swatches that explain it. */
.gauge { display: flex; overflow: hidden; border: 1px solid var(--foreground); background: var(--card) }
.gauge > span { flex-basis: 0 }
.swatch { width: 0.75rem; height: 0.75rem; border: 1px solid var(--foreground) }
:is(.gauge > *, .swatch).charged { background: var(--foreground) }
:is(.gauge > *, .swatch).pledged { background: color-mix(in srgb, var(--foreground) 40%, var(--card)) }
:is(.gauge > *, .swatch).ours { background: var(--safety-orange) }

.lot-dialog { width: 38rem }
.lot-dialog h2 { margin: 0 }
.examples { margin: 0.25rem 0 0; font-size: 0.78rem; white-space: pre-wrap; overflow-wrap: anywhere }

/* When a table's rows become cards, the log line gets the whole width. */
td.log-line { grid-column: 1 / -1; flex-basis: 100% }
