.legend {
  position: absolute;
  inset: 0.4rem auto auto 0.4rem;
  display: grid;
  grid-template-columns: repeat(6, 2.3rem);
  gap: 0.2rem 2px;
  margin: 0;
  padding: 0.35rem 0.55rem;
  border-radius: 8px;
  background: #0c0f26cc;
  color: var(--dim);
  font-size: 0.7rem;
  pointer-events: none;
}

figcaption { grid-column: 1 / -1; margin: 0; font-size: inherit }
span { border-top: 5px solid; text-align: center }

@media (width < 40rem) {
  .legend { grid-template-columns: repeat(6, 1.9rem); padding: 0.3rem 0.4rem 0.1rem; font-size: 0.6rem }
  figcaption { display: none }
}
