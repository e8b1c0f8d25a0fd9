.editor {
  grid-area: editor;
  display: flex;
  flex-direction: column;
  border-inline-end: 1px solid var(--line);
}

.tally { display: grid; grid-template-columns: 1fr 1fr; gap: 1.5rem; margin: 0; padding: 0.8rem 1rem }
.tally > div { display: flex; flex-wrap: wrap; justify-content: space-between; align-items: baseline; gap: 0.3rem; --fill: var(--gold) }
.tally > .short { --fill: var(--frost) }
.tally dt { color: var(--dim); font-size: 0.8rem }
.tally dd { margin: 0; color: var(--fill); font-weight: 600; font-variant-numeric: tabular-nums }
.gauge { flex: 1 0 100%; height: 5px; border-radius: 3px; background: var(--line); overflow: hidden }
.gauge i { display: block; height: 100%; background: var(--fill); transition: width 0.15s }

.parts { flex: none; margin: 0 1rem 0.6rem }
.part { flex: 1 1 auto; display: flex; flex-direction: column; min-height: 0; margin: 0; padding: 0 }

.rules { flex: 1 1 auto; position: relative; padding: 0 1rem 0.75rem; overflow-y: auto; outline: none; scrollbar-width: thin }
.rules > p { margin: 0 0 0.5rem; font-size: 0.8rem }
.rules :global(ul) { display: grid; grid-template-columns: minmax(0, 1fr); gap: 0.4rem }

.rules :global(li) {
  padding: 0.15rem 0.3rem 0.45rem 0.1rem;
  gap: 0;
  border: 1px solid var(--line);
  border-radius: 10px;
  background: var(--raised);
}

.rules :global(li:is(:hover, :focus-within)) { border-color: #5a5f9a }

/* A swipe scrolls even from a rule's handle. See handles.stet. */
.rules :global(.sortable-handle) { touch-action: auto }

footer { display: flex; flex-wrap: wrap; gap: 0.4rem; padding: 0.6rem 1rem; border-top: 1px solid var(--line) }

.entry { display: grid; grid-template-columns: minmax(0, 1fr) auto; gap: 0.5rem }

@media (width < 60rem) {
  .editor { border: 0; border-top: 1px solid var(--line) }
}
