.choice { display: grid; grid-template-columns: minmax(0, 1fr) auto; gap: 0.35rem 0.5rem }
.choice > :is(h3, p) { grid-column: 1 / -1; margin: 0 }
.choice > button { grid-column: 2 }
