.years { flex: 1; min-width: 0; margin: 0; border: 0; box-shadow: none; justify-content: safe center; overflow-x: auto; scrollbar-width: none }
.years :global([role=tab]) { gap: 0.35rem; font: 1.02rem var(--font-heading) }
