.skies { flex: none; font: 1.02rem var(--font-heading) }
.skies.chosen { color: var(--gold); background: var(--raised) }

.entry { display: grid; grid-template-columns: minmax(0, 1fr) auto; gap: 0.5rem; max-width: min(26rem, 88vw) }
.name { flex: 1; min-width: 0; overflow-wrap: anywhere; white-space: normal }
