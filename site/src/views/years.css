.years { min-width: 0; margin: 0; border: 0; box-shadow: none; justify-content: safe center; overflow-x: auto; scrollbar-width: none }
.years :global([role=tab]) { gap: 0.35rem; font: 1.02rem var(--font-heading) }

.award { display: inline-flex; align-items: center; gap: 0.15rem; color: var(--frost); font: 0.85rem var(--font-sans) }
.award small { color: inherit }
.thrifty { color: var(--gold) }
.thrifty :global(svg) { fill: currentcolor }

/* There's no room for the amount here, but a screen reader still needs it to end its sentence. */
@media (width < 75rem) {
  .years .award { position: relative }
  .years .award small { position: absolute; width: 1px; height: 1px; overflow: hidden; clip-path: inset(50%) }
}

@media (width < 60rem) {
  .years { gap: 0.7rem }
  .years :global([role=tab]) { font-size: 0.95rem }
}
