.sky-form { display: grid; gap: 0.3rem; padding: 0 1rem 0.75rem; overflow-y: auto; outline: none; scrollbar-width: thin; font-size: 0.85rem }

.whole { display: grid; grid-template-columns: minmax(0, 1fr) 6rem; gap: 0.5rem; margin-bottom: 0.5rem }
label, .headings { color: var(--dim); font-size: 0.8rem; font-weight: 400 }

.star { display: grid; grid-template-columns: minmax(0, 1fr) repeat(3, 3.9rem) 2rem; align-items: center; gap: 0.35rem }
.star button { color: var(--dim) }

input { width: 100%; min-width: 0; min-height: 2rem; height: 2rem; padding: 0 0.45rem; border-color: #3c4174; background: var(--night); color: var(--foreground); font-size: 0.85rem }

/* A phone zooms in on a field whose text is any smaller. */
@media (width < 30rem) {
  input { height: 2.2rem; font-size: 1rem }
  .star { grid-template-columns: minmax(0, 1fr) repeat(3, 3.5rem) 2rem; gap: 0.25rem }
}
