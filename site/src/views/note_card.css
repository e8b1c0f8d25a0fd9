.note {
  position: absolute;
  left: clamp(0.25rem, var(--x) - 8rem, 100% - 16.25rem);
  width: 16rem;
  padding: 0.5rem 0.7rem;
  translate: 0 1.5rem;
  border: 1px solid var(--line);
  border-radius: 8px;
  background: #0c0f26ee;
  font-size: 0.8rem;
  overflow-wrap: anywhere;
  pointer-events: none;
}

.note.above { translate: 0 calc(-100% - 1.5rem) }
.note strong { color: var(--gold) }
.note p { margin: 0 }
