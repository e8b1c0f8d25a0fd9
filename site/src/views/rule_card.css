.rule { flex: 1; display: grid; grid-template-columns: minmax(0, 1fr); gap: 0.2rem; min-width: 0; font-size: 0.85rem }
.rule button { min-height: 1.6rem; height: 1.6rem; color: var(--dim) }
.rule button.icon { width: 1.6rem; min-width: 0 }

.rule-head { display: flex; align-items: center; gap: 0.5rem; font-size: 0.78rem }
.spent { flex: 1; color: var(--dim); font-variant-numeric: tabular-nums }

.clause {
  display: grid;
  grid-template-columns: 2rem minmax(0, 1fr) 5rem 3.6rem 1.6rem;
  align-items: center;
  gap: 0.35rem;
}

.word { color: var(--dim); font: italic 0.95rem var(--font-heading) }
.amount { white-space: nowrap; font-variant-numeric: tabular-nums }
.clause > button { grid-column: 5 }

select { width: 100%; min-height: 1.8rem; height: 1.8rem; padding-block: 0; padding-inline: 0.5rem 1.5rem; border-color: #3c4174; background-color: var(--night); font-size: inherit; text-overflow: ellipsis }
select:not(:has(+ :global(input))) { grid-column: 2 / 5 }
.move select { color: var(--gold) }
.clause :global(input) { width: 100%; min-width: 0; margin: 0 }

/* On a phone there's no room for a slider beside the words, so it goes under them. */
@media (width < 30rem) {
  .clause { grid-template-columns: 2rem minmax(0, 1fr) 3.8rem 1.8rem }
  .clause select, .clause select:not(:has(+ :global(input))) { grid-area: 1 / 2 / 2 / 4; height: 2.2rem; font-size: 1rem }
  .clause > button { grid-area: 1 / 4 }
  .clause :global(input) { grid-area: 2 / 2; height: 2rem }
  .amount { grid-area: 2 / 3 }
}
