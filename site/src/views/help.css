.help { width: min(31rem, 100vw); font-size: 0.92rem }
header { display: flex; justify-content: space-between; align-items: center }
h2, h3 { color: var(--gold); font: 1.5rem var(--font-heading) }
h3 { margin: 1.1rem 0 0; font-size: 1.2rem }
p { margin: 0.4rem 0 0 }
dl { display: grid; grid-template-columns: auto 1fr; gap: 0.3rem 1rem; margin: 0.4rem 0 0 }
dt { color: var(--dim) }
dd { margin: 0 }
