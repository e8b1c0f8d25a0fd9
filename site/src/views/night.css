.night { position: relative; overflow: hidden }
canvas { position: absolute; width: 100%; height: 100%; outline-offset: -2px }

.mine canvas.over-star { cursor: grab }
.mine canvas.dragging { cursor: grabbing }

.keys {
  display: none;
  position: absolute;
  inset: auto auto 0.4rem 0.4rem;
  margin: 0;
  padding: 0.35rem 0.55rem;
  border-radius: 8px;
  background: #0c0f26cc;
  color: var(--dim);
  font-size: 0.8rem;
  pointer-events: none;
}

canvas:focus-visible + .keys { display: block }

/* It sits above the grass, where fallen stars lie. */
.complaint {
  position: absolute;
  inset: auto 0.5rem 13%;
  width: fit-content;
  margin: 0 auto;
  padding: 0.45rem 0.8rem;
  border: 1px solid var(--ember);
  border-radius: 8px;
  background: #0c0f26ee;
  color: var(--ember);
  font-size: 0.9rem;
  overflow-wrap: anywhere;
  pointer-events: none;
}

/* The player's stars may rest or land in any corner, but never beside the stag. */
.mine .keys { inset: 64% 0.4rem auto auto }
.mine :global(.legend) { top: 64% }

@media (width < 40rem) {
  .mine :global(.legend) { grid-template-columns: repeat(3, 1.9rem) }
}

@media (width < 60rem) {
  .night { position: sticky; top: 0; z-index: 2; height: var(--picture-height) }
}
