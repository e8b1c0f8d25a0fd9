/* Its height is fixed, so that the picture doesn't jump as the words change. */
.narrator {
  display: grid;
  grid-template: minmax(0, 1fr) auto / minmax(0, 1fr) auto;
  align-items: center;
  column-gap: 1.25rem;
  height: 7.75rem;
  padding: 0.5rem 1.25rem 0.5rem;
  border-top: 1px solid var(--line);
  outline: none;
}

/* But a long ending takes the room that it needs, so that none of it is hidden. */
.narrator.ending { height: auto; min-height: 7.75rem }

.caption { max-height: 100%; overflow-y: auto; overflow-wrap: anywhere; scrollbar-width: thin }
h2 { margin: 0; color: var(--gold); font: 1.4rem / 1.25 var(--font-heading) }
p { margin: 0; max-width: 46rem; font-size: 0.92rem; line-height: 1.4 }

.settle { height: 3rem; padding-inline: 1.4rem; font-size: 1.02rem; box-shadow: 0 0 1.75rem #f3c87744 }
.onward { display: flex; gap: 0.5rem }

.caption:has(+ .controls) { grid-column: 1 / -1 }
.controls { display: flex; align-items: center; gap: 0.15rem }
.scrubber { position: relative; flex: 1; display: flex; margin-inline-start: 0.5rem }
.scrubber :global(input) { position: relative; width: 100%; margin: 0 }

/* A red tick marks each crack. */
.scrubber i { position: absolute; top: 50%; width: 2px; height: 1rem; translate: -50% -50%; background: var(--ember) }

@media (width < 40rem) {
  .narrator, .narrator.ending { grid-template: 1fr auto auto / minmax(0, 1fr); gap: 0.4rem; height: auto; min-height: 11.5rem; padding: 0.6rem 1rem 0.75rem; align-items: start }
  h2 { font-size: 1.2rem }
  .onward > button { flex: 1 }
}
