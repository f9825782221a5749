.finished { display: flex; flex-wrap: wrap; gap: 0.4rem; margin: 0; padding: 0; list-style: none }
.finished li { margin: 0 }
h2, .tally { margin: 0 }
.round { --gap: 0.75rem }
